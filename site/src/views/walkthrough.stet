// Goes through the card one prompt at a time, large enough to read while standing at the kiln.
import icons { Icon }
import widgets/dialog
import ../rules/card { Entry, card_for }
import ../rules/conversion { Plan }
import ../wording
import ./entry_card { Keys }

data Cue { entry: Entry, meaning: Text }

pub view Walkthrough(plan: Plan) {
  var is_open = false
  var done = 0

  live cues = cues_for(plan)
  live is_finished = @done >= @cues.size

  // The place is kept if the dialog is closed partway, but it means nothing in another program.
  task start_over {
    restart on @cues

    @done = 0
  }

  fn close() {
    @is_open = false
    if @is_finished { @done = 0 }
  }

  <button class="primary" on.click={@is_open = true}>
    <Icon name={icons.calculator}/>"Key it in"
  </button>
  if @is_open {
    <dialog.Dialog aria-label="Keying in the program" on.close={close()}>
      <div class="walkthrough">
        <header class="title-bar">
          <h2>"At the controller"</h2>
          <button class="ghost icon" aria-label="Close" on.click={close()}>
            <Icon name={icons.x}/>
          </button>
        </header>
        <div class="cue" role="status">
          if @cues.get(@done) is some(cue) {
            <p class="display"><span>{cue.entry.prompt}</span><b>{cue.entry.value}</b></p>
            <p class="meaning">{cue.meaning}</p>
            <Keys keys={cue.entry.keys}/>
          } else {
            <p class="display"><b>"rEAdY"</b></p>
            <p class="meaning">
              "That's all. Review each segment on the display, and then press Start."
            </p>
          }
        </div>
        <progress aria-label="Entries made" max={@cues.size} value={@done}></progress>
        <footer class="title-bar">
          <button disabled={@done == 0} on.click={@done -= 1}>"Back"</button>
          <button
            class="primary"
            autofocus
            on.click={if @is_finished { close() } else { @done += 1 }}
          >
            if @is_finished { "Done" } else { "Next" }
          </button>
        </footer>
      </div>
    </dialog.Dialog>
  }
}

fn cues_for(plan: Plan) -> List<Cue> {
  (card, scale) = (card_for(plan.programs[0]), plan.controller.scale)
  var cues: List<Cue> = [
    Cue {
      entry: card.count,
      meaning: "The program has {card.lines.size.with_noun("segment", "segments")}.",
    },
  ]
  for index, segment in plan.segments {
    (line, name) = (card.lines[index], "Segment {index + 1}")
    hold = if segment.hold == 0 {
      "has no hold"
    } else {
      "holds for {wording.duration(segment.hold)}"
    }

    cues.extend([
      Cue { entry: line.rate, meaning: "{name} moves at {wording.speed(segment.speed, scale)}." },
      Cue {
        entry: line.target,
        meaning: "{name} goes to {wording.degrees(segment.target, scale)}.",
      },
      Cue { entry: line.hold, meaning: "{name} {hold}." },
    ])
  }

  cues
}

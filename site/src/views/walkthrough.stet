// Goes through the card one prompt at a time, large enough to read while standing at the kiln.
import icons { Icon }
import widgets/dialog
import ../explanations { segment_title }
import ../rules/card { Entry, card_for }
import ../rules/conversion { Plan }
import ../rules/places { first_index }
import ../wording
import ./entry_card { Keys }

data Cue { entry: Entry, meaning: Text }

pub view Walkthrough(plan: Plan) {
  var is_open = false
  var done = 0

  live cues = cues_for(plan)
  live is_finished = @done >= @cues.size

  // The place is kept if the dialog is closed partway, but it means nothing in another program.
  task start_over {
    restart on @cues

    @done = 0
  }

  fn close() {
    @is_open = false
    if @is_finished { @done = 0 }
  }

  <button class="primary" on.click={@is_open = true}>
    <Icon name={icons.calculator}/>"Key it in"
  </button>
  if @is_open {
    <dialog.Dialog aria-label="Keying in the program" on.close={close()}>
      <div class="walkthrough">
        <header class="title-bar">
          <h2>"At the controller"</h2>
          <button class="ghost icon" aria-label="Close" on.click={close()}>
            <Icon name={icons.x}/>
          </button>
        </header>
        <div class="cue" role="status">
          if @cues.get(@done) is some(cue) {
            <p class="display"><span>{cue.entry.prompt}</span><b>{cue.entry.value}</b></p>
            <p class="meaning">{cue.meaning}</p>
            <Keys keys={cue.entry.keys}/>
          } else {
            <p class="display"><b>"rEAdY"</b></p>
            <p class="meaning">"That's all. {how_to_start(plan)}"</p>
          }
        </div>
        <progress aria-label="Entries made" max={@cues.size} value={@done}></progress>
        <footer class="title-bar">
          <button disabled={@done == 0} on.click={@done -= 1}>"Back"</button>
          <button
            class="primary"
            autofocus
            on.click={if @is_finished { close() } else { @done += 1 }}
          >
            if @is_finished { "Done" } else { "Next" }
          </button>
        </footer>
      </div>
    </dialog.Dialog>
  }
}

fn how_to_start(plan: Plan) -> Text {
  review = "Review each segment on the display"
  if plan.programs.size == 1 { return "{review}, and then press Start." }
  match plan.controller.join {
    :linked => "{review}, check the links, and then start program 1."
    :by_hand => "{review}, and then start program 1. The card says when to start the next."
  }
}

fn cues_for(plan: Plan) -> List<Cue> {
  if plan.programs.size == 1 { return program_cues(plan, 0, "The program") }
  var cues = List<Cue>()
  for program in 0..plan.programs.size {
    entry = Entry { prompt: "Program", value: "{program + 1}", keys: [] }
    cues.push(Cue { entry, meaning: how_to_open(plan, program) })
    cues.append(program_cues(plan, program, "Program {program + 1}"))
  }

  cues
}

fn how_to_open(plan: Plan, program: Int) -> Text {
  if program == 0 {
    return "Open the first program. Key in all {plan.programs.size} before you start."
  }

  opening = "Program {program} is keyed in, but don't start it. Open the next program"
  match plan.controller.join {
    :linked => "{opening}, and link the two as your manual says."
    :by_hand => "{opening}."
  }
}

fn program_cues(plan: Plan, program: Int, title: Str) -> List<Cue> {
  (card, scale) = (card_for(plan.programs[program]), plan.controller.scale)
  var cues: List<Cue> = [
    Cue {
      entry: card.count,
      meaning: "{title} has {card.lines.size.with_noun("segment", "segments")}.",
    },
  ]
  for index, segment in plan.programs[program].segments {
    (line, name) = (card.lines[index], segment_title(plan, first_index(plan, program) + index))
    hold = if segment.hold == 0 {
      "has no hold"
    } else {
      "holds for {wording.duration(segment.hold)}"
    }

    cues.extend([
      Cue { entry: line.rate, meaning: "{name} moves at {wording.speed(segment.speed, scale)}." },
      Cue {
        entry: line.target,
        meaning: "{name} goes to {wording.degrees(segment.target, scale)}.",
      },
      Cue { entry: line.hold, meaning: "{name} {hold}." },
    ])
  }

  cues
}

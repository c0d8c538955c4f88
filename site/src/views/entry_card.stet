import icons { Icon }
import ../bench
import ../rules/card { Entry, card_for }
import ../rules/controller { Controller }
import ../rules/conversion { Conversion, Plan, Program }
import ../rules/hand_overs { hand_over_to }
import ../rules/prediction { Ability, total_minutes }
import ../wording
import ./notes_sheet { Remarks }
import ./program_panel { Findings }
import ./walkthrough { Walkthrough }

pub view EntryCard(conversion: Conversion, plan: Plan) {
  live minutes = total_minutes(conversion.ability.predict(plan.segments))
  live doubts = bench.reading.remarks.filter(it => it.reason.severity == :doubt)

  count = plan.programs.size

  <div class="entry-card">
    <header class="title-bar">
      <h2>
        "To {wording.temperature(conversion.peak)}, about {wording.rounded_duration(@minutes)} in all"
      </h2>
      <div class="row screen-only">
        <button on.click={Window.print()}><Icon name={icons.printer}/>"Print"</button>
        <Walkthrough plan={plan}/>
      </div>
    </header>
    <Remarks remarks={@doubts} most_shown={@doubts.size}/>
    if count == 1 {
      <Part program={plan.programs[0]}>
        <p><Setup controller={plan.controller} to_do="open a program"/></p>
      </Part>
    } else {
      <p>
        <b>"Key in all {count} programs before you start."</b>
        " "
        <Setup controller={plan.controller} to_do="use programs"/>
      </p>
      for index, program in plan.programs key index {
        if index > 0 {
          <Joining next={index} plan={plan} ability={conversion.ability}/>
        }
        <Part program={program}><h3>"Program {index + 1} of {count}"</h3></Part>
      }
    }
    <p>
      "Review every segment on the display, and then "
      if count == 1 { "press Start. " } else { "start program 1. " }
      "Prompts differ from make to make, so go by your manual where it disagrees."
    </p>
  </div>
  <Findings conversion={conversion} plan={plan}/>
}

view Setup(controller: Controller, to_do: Str) {
  "Check that the controller is set to "
  <b>{controller.scale.symbol}</b>
  ", and {to_do} of your own. "
  "Holds are hours.minutes, and {controller.panel.full_speed} is full speed."
}

// One program's prompts. `children` go beside its segment count.
view Part(program: Program, children: view()) {
  live card = card_for(program)

  <div class="part">
    <div class="opening">children()<Prompt entry={@card.count}/></div>
    <ol>
      for index, line in @card.lines key index {
        <li>
          <span class="count">"{index + 1}"</span>
          <Prompt entry={line.rate}/>
          <Prompt entry={line.target}/>
          <Prompt entry={line.hold} is_protected={program.segments[index].is_protected}/>
        </li>
      }
    </ol>
  </div>
}

// Says how to get to the program at the index `next`, from the one before it.
view Joining(next: Int, plan: Plan, ability: Ability) {
  if plan.controller.join == :linked {
    <p class="linking">
      <Icon name={icons.link}/>"Link program {next} to program {next + 1}, as your manual says."
    </p>
    return
  }

  (it, scale) = (hand_over_to(next, plan, ability), ability.scale)

  <div class="hand-over" role="note" aria-label="Hand-over to program {next + 1}">
    <h3><Icon name={icons.alarm_clock}/>"Hand-over: be at the kiln"</h3>
    <p>
      "Program {next} ends "
      <b>{wording.rounded_duration(it.minutes)}</b>
      " after the first Start, at "
      <b>{wording.degrees(it.ends_at, scale)}</b>
      ". Let it finish."
    </p>
    <p>
      "Then start program {next + 1} by the time the kiln has fallen to "
      <b>{wording.degrees(it.start_by, scale)}</b>
      ". You have a window of "
      <b>{wording.duration(it.window)}</b>
      "."
    </p>
  </div>
}

view Prompt(entry: Entry, is_protected: Bool = false) {
  <div class="entry" class.protected={is_protected}>
    <span class="prompt">{entry.prompt}</span>
    <b class="value">{entry.value}</b>
    <Keys keys={entry.keys}/>
  </div>
}

pub view Keys(keys: [Text]) {
  <span class="keys">
    for i, name in keys key i { <kbd>{name}</kbd> }
  </span>
}

import icons { Icon }
import ../bench
import ../rules/card { Entry, card_for }
import ../rules/conversion { Conversion, Plan }
import ../rules/prediction { total_minutes }
import ../wording
import ./notes_sheet { Remarks }
import ./program_panel { Findings }
import ./walkthrough { Walkthrough }

pub view EntryCard(conversion: Conversion, plan: Plan) {
  live card = card_for(plan.programs[0])
  live minutes = total_minutes(conversion.ability.predict(plan.segments))
  live doubts = bench.reading.remarks.filter(it => it.reason.severity == :doubt)

  (panel, scale) = (plan.controller.panel, plan.controller.scale)

  <div class="entry-card">
    <header class="title-bar">
      <h2>
        "To {wording.temperature(conversion.peak)}, about {wording.rounded_duration(@minutes)} in all"
      </h2>
      <div class="row screen-only">
        <button on.click={Window.print()}><Icon name={icons.printer}/>"Print"</button>
        <Walkthrough plan={plan}/>
      </div>
    </header>
    <Remarks remarks={@doubts} most_shown={@doubts.size}/>
    <div class="opening">
      <p>
        "Check that the controller is set to "
        <b>{scale.symbol}</b>
        ", and open a program of your own. Holds are hours.minutes, and {panel.full_speed} is full speed."
      </p>
      <Prompt entry={@card.count}/>
    </div>
    <ol>
      for index, line in @card.lines key index {
        <li>
          <span class="count">"{index + 1}"</span>
          <Prompt entry={line.rate}/>
          <Prompt entry={line.target}/>
          <Prompt entry={line.hold} is_protected={plan.segments[index].is_protected}/>
        </li>
      }
    </ol>
    <p>
      "Review every segment on the display, and then press Start. Prompts differ from make to make, so go by your manual where it disagrees."
    </p>
  </div>
  <Findings conversion={conversion} plan={plan}/>
}

view Prompt(entry: Entry, is_protected: Bool = false) {
  <div class="entry" class.protected={is_protected}>
    <span class="prompt">{entry.prompt}</span>
    <b class="value">{entry.value}</b>
    <Keys keys={entry.keys}/>
  </div>
}

pub view Keys(keys: [Text]) {
  <span class="keys">
    for i, name in keys key i { <kbd>{name}</kbd> }
  </span>
}

import icons { Icon }
import widgets/tabs
import ../bench
import ../rules/conversion { Conversion }
import ./chamber { Chamber }
import ./entry_card { EntryCard }
import ./program_panel { ProgramPanel }
import ./working_panel { WorkingPanel }

table Report | title: Str {
  program    | "Program"
  working    | "Step by step"
  card       | "Entry card"
}

pub view Results() {
  var report = Report.program

  match bench.conversion {
    some(conversion) if conversion.plan is some(plan) => {
      <Chamber conversion={conversion} plan={plan}/>
      <section class="sheet" aria-label="Result">
        <tabs.Tabs
          id="report"
          class="screen-only"
          aria-label="Report"
          items={Report.all}
          selected={@report}
          on.select={@report = value}
        >
          view label(choice) { {choice.title} }
        </tabs.Tabs>
        <tabs.Panel id="report" class="report">
          match @report {
            :program => <ProgramPanel conversion={conversion} plan={plan}/>
            :working => <WorkingPanel conversion={conversion} plan={plan}/>
            :card => <EntryCard conversion={conversion} plan={plan}/>
          }
        </tabs.Panel>
      </section>
    }
    some(conversion) => <TooLong conversion={conversion}/>
    none if bench.reading.remarks.any(it => it.reason.severity == :mistake) => {
      <NoProgram title="The notes need a fix">
        "Mend what's marked in red, and the program will come back."
      </NoProgram>
    }
    none => {
      <NoProgram title="The kiln is cold">
        "Paste a schedule into the notes, or pick an example. Sentences, shorthand and tables all work, in °C, °F or cones."
      </NoProgram>
    }
  }
}

view TooLong(conversion: Conversion) {
  can_unlock = conversion.merged.any(it => it.is_protected and it.target != conversion.peak.degrees)

  <NoProgram title="This won't fit">
    "The peak and the protected holds need {conversion.fewest_slots} segments, and the controller has {bench.controller.slots}. "
    if can_unlock {
      "Unlock a hold below the peak that you could do without."
    } else {
      "Take a visit to the peak out of the notes."
    }
  </NoProgram>
}

view NoProgram(title: Str, children: view()) {
  <section class="sheet no-program" role="status">
    <Icon name={icons.thermometer}/>
    <h2>{title}</h2>
    <p class="muted">children()</p>
  </section>
}

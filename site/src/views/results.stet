import icons { Icon }
import widgets/tabs
import ../bench
import ../explanations { explain_whole_run }
import ../rules/conversion { Conversion }
import ../rules/falls { shortest_window }
import ../rules/steps { Step }
import ../rules/whole_run { whole_run }
import ../wording
import ./chamber { Chamber }
import ./entry_card { EntryCard }
import ./program_panel { ProgramPanel }
import ./working_panel { WorkingPanel }

table Report | title: Str {
  program    | "Program"
  working    | "Step by step"
  card       | "Entry card"
}

pub view Results() {
  var report = Report.program

  match bench.conversion {
    some(conversion) => match conversion.outcome {
      :planned(plan) => {
        <Chamber conversion={conversion} plan={plan}/>
        <section class="sheet" aria-label="Result">
          if plan.segments.size < conversion.merged.size {
            <p class="shortfall screen-only">
              "Of {conversion.merged.size} segments, {plan.segments.size} fit. "
              <WholeRun conversion={conversion}/>
            </p>
          }
          <tabs.Tabs
            id="report"
            class="screen-only"
            aria-label="Report"
            items={Report.all}
            selected={@report}
            on.select={@report = value}
          >
            view label(choice) { {choice.title} }
          </tabs.Tabs>
          <tabs.Panel id="report" class="report">
            match @report {
              :program => <ProgramPanel conversion={conversion} plan={plan}/>
              :working => <WorkingPanel conversion={conversion} plan={plan}/>
              :card => <EntryCard conversion={conversion} plan={plan}/>
            }
          </tabs.Panel>
        </section>
      }
      :too_hot(steps) => <TooHot conversion={conversion} steps={steps}/>
      :too_long => <TooLong conversion={conversion}/>
      :lacks_falls => <NoFalls conversion={conversion}/>
    }
    none if bench.reading.remarks.any(it => it.reason.severity == :mistake) => {
      <NoProgram title="The notes need a fix">
        "Mend what's marked in red, and the program will come back."
      </NoProgram>
    }
    none => {
      <NoProgram title="The kiln is cold">
        "Paste a schedule into the notes, or pick an example. Sentences, shorthand and tables all work, in °C, °F or cones."
      </NoProgram>
    }
  }
}

// Each hold is named as its lock is, under the notes.
view TooHot(conversion: Conversion, steps: [Step]) {
  holds = steps.map(it => "{wording.duration(it.hold)} at {wording.temperature(it.target)}")

  <NoProgram title="A protected hold is above your kiln's limit">
    "A locked hold keeps its temperature, so it can't be lowered to {wording.temperature(conversion.peak)}, and more programs wouldn't help. "
    <b class="too-hot">"Unlock {holds.join(" and ")}"</b>
    " under the notes. An unlocked hold is lowered, and keeps its minutes."
  </NoProgram>
}

view TooLong(conversion: Conversion) {
  can_unlock = conversion.merged.any(it => it.is_protected and it.target != conversion.peak.degrees)
  (programs, slots) = (bench.controller.programs, bench.controller.all_slots())
  available = if programs == 1 {
    "the controller has {slots}"
  } else {
    "your {programs} programs have {slots} in all"
  }

  <NoProgram title="This won't fit">
    "The peak and the protected holds need {conversion.fewest_slots} segments, and {available}. "
    if can_unlock {
      "Unlock a hold below the peak that you could do without."
    } else {
      "Take a visit to the peak out of the notes."
    }
    <LoweredPeak conversion={conversion}/>
    <WholeRun conversion={conversion}/>
  </NoProgram>
}

view NoFalls(conversion: Conversion) {
  <NoProgram title="This can't be started by hand">
    "It would fit if your programs were linked, but it lacks falls in the right places. "
    "The kiln is off until you start the next program, so that has to begin with a fall: "
    "a drop at full speed, or no slower than your kiln cools, that takes at least {shortest_window} minutes."
    <LoweredPeak conversion={conversion}/>
    <WholeRun conversion={conversion}/>
  </NoProgram>
}

// The limit can be the cause of a refusal, and there's no list of compromises then to show it.
view LoweredPeak(conversion: Conversion) {
  if conversion.lowered.is_empty() { return }
  " Your kiln's limit makes {wording.temperature(conversion.peak)} the peak, and every hotter step is lowered to it."
}

view WholeRun(conversion: Conversion) {
  live needed = whole_run(conversion, bench.controller.slots)

  <b class="whole-run">{explain_whole_run(@needed)}</b>
}

view NoProgram(title: Str, children: view()) {
  <section class="sheet no-program" role="status">
    <Icon name={icons.thermometer}/>
    <h2>{title}</h2>
    <p class="muted">children()</p>
  </section>
}

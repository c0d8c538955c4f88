// Shows the schedule after each stage of the conversion, and what that stage changed.
import ../bench
import ../explanations { explain_compromise }
import ../rules/controller { Join }
import ../rules/conversion { Conversion, Plan }
import ../rules/prediction { lags_in }
import ../rules/segments { Segment }
import ../rules/steps { Step }
import ../wording
import ./segment_table { Line, ProgramTables, SegmentTable, lines_for }

table Stage | title: Str  | summary: Str {
  written   | "Read"      | "These are the steps that were found in the notes, in their own units."
  unified   | "One scale" | "Temperatures shift by 32 degrees between scales, and rates don't. Nothing is rounded up past the peak."
  limited   | "Lower"     | "If your kiln has a limit, each step above it is lowered to it, and keeps its speed or time and its hold."
  rated     | "Rates"     | "A timed climb or drop becomes degrees an hour. One that's too fast to key in becomes full speed."
  merged    | "Merge"     | "Steps share a segment wherever that makes no difference to the firing."
  lagging   | "Lag"       | "Each rate is compared with your kiln's. It stays as written, and the kiln follows as closely as it can."
  fitted    | "Fit"       | "Until the program fits, the segment whose loss looks gentlest goes. The peak and the protected holds never do."
}

pub view WorkingPanel(conversion: Conversion, plan: Plan) {
  var stage = Stage.written

  live lines = lines_at(@stage, conversion, plan)

  <div class="working">
    <div class="stages" role="group" aria-label="Stage">
      for choice in Stage.all {
        <button class="small" aria-pressed={choice == @stage} on.click={@stage = choice}>
          {choice.title}
        </button>
      }
    </div>
    <p class="muted">
      {@stage.summary}
      if @stage == :fitted and plan.programs.size > 1 { " {how_it_is_cut(plan.controller.join)}" }
    </p>
    if @stage is :written | :unified | :limited | :rated {
      <SegmentTable
        lines={@lines}
        label={@stage.title}
        number_title="Step"
        note_title="What changed"
      />
    } else {
      <ProgramTables
        plan={plan}
        segments={if @stage == :fitted { plan.segments } else { conversion.merged }}
        lines={@lines}
        label={@stage.title}
        note_title="What changed"
      />
    }
    if @stage == :fitted and bench.compromises.first_where(it => it.index is none) is some(ending) {
      <p class="ending">
        <b>"The ending was dropped."</b>" {explain_compromise(ending, plan.controller.scale)}"
      </p>
    }
  </div>
}

table how_it_is_cut(join: Join) -> Str {
  :linked  => "Linked programs are fitted as one, and then filled in turn."
  :by_hand => "Each program is fitted by itself, and keeps the segments beside a hand-over."
}

fn lines_at(stage: Stage, conversion: Conversion, plan: Plan) -> List<Line> {
  scale = plan.controller.scale
  var lines = match stage {
    :written | :unified => lines_for(conversion.unlimited, scale)
    :limited | :rated => lines_for(conversion.rated, scale)
    :merged | :lagging => lines_for(conversion.merged, scale)
    :fitted => lines_for(plan.segments, scale)
  }

  for index, edit line in lines {
    if step_at(stage, conversion, index) is some(step) {
      (line.speed, line.target) = (wording.pace(step.pace), wording.temperature(step.target))
    }

    line.note = match stage {
      :written => ""
      :unified => conversion_note(conversion.written[index], conversion.unified[index])
      :limited => conversion_note(conversion.unified[index], conversion.limited[index])
      :rated => was(wording.pace(conversion.unified[index].pace), line.speed)
      :merged => steps_note(conversion.merged[index])
      :lagging => lag_note(conversion, index)
      :fitted => fitting_note(plan.segments[index], conversion.merged)
    }
  }

  lines
}

// From Rates on, a stage has segments and not steps.
fn step_at(stage: Stage, conversion: Conversion, index: Int) -> Step? {
  match stage {
    :written => conversion.written.get(index)
    :unified => conversion.unified.get(index)
    :limited => conversion.limited.get(index)
    else => none
  }
}

fn was(before: Str, now: Str) -> Text {
  if before == now { "" } else { "was {before}" }
}

fn conversion_note(before: Step, after: Step) -> Text {
  var changed = List<Text>()
  if before.pace != after.pace { changed.push(wording.pace(before.pace)) }
  if before.target != after.target { changed.push(wording.temperature(before.target)) }
  if changed.is_empty() { "" } else { "was {changed.join(" to ")}" }
}

fn steps_note(segment: Segment) -> Text {
  if segment.first_step == segment.last_step { return "" }
  "joins steps {segment.first_step + 1}–{segment.last_step + 1}"
}

fn lag_note(conversion: Conversion, index: Int) -> Text {
  lags = lags_in(conversion.ability.predict(conversion.merged)).filter(it => it.segment == index)
  if lags.is_empty() { return "" }
  "takes {wording.rounded_duration(lags.sum(it => it.minutes_lost))} longer"
}

fn fitting_note(segment: Segment, merged: [Segment]) -> Text {
  count = segment.originals(merged).size
  if count == 1 { "" } else { "replaces {count} segments" }
}

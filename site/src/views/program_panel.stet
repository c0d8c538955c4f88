import ../bench
import ../explanations {
  compromise_title, explain_compromise, explain_lag, explain_lowering, explain_repacing,
  segment_title, step_title,
}
import ../rules/conversion { Conversion, Plan }
import ../rules/prediction { Ability, Leg, lags_in, total_minutes }
import ../rules/repacing { repacings_in }
import ../wording
import ./segment_table { Line, ProgramTables, lines_for }

pub view ProgramPanel(conversion: Conversion, plan: Plan) {
  live lines = timed_lines(plan, conversion.ability.predict(plan.segments))

  <ProgramTables
    plan={plan}
    segments={plan.segments}
    lines={@lines}
    label="Program"
    note_title="Ends after"
  />
  <Findings conversion={conversion} plan={plan}/>
}

pub view Findings(conversion: Conversion, plan: Plan) {
  <div class="findings">
    <div><h3>"Compromises"</h3><Compromises conversion={conversion} plan={plan}/></div>
    <div>
      <h3>"Where your kiln lags"</h3>
      <Lags plan={plan} ability={conversion.ability}/>
    </div>
  </div>
}

fn timed_lines(plan: Plan, legs: [Leg]) -> List<Line> {
  var lines = lines_for(plan.segments, plan.controller.scale)
  for index, edit line in lines {
    line.note = wording.rounded_duration(total_minutes(legs.filter(leg => leg.segment <= index)))
  }

  lines
}

view Compromises(conversion: Conversion, plan: Plan) {
  live repacings = repacings_in(conversion)

  <ul class="compromises">
    if conversion.lowered.is_empty() and bench.compromises.is_empty() and @repacings.is_empty() {
      <li class="clear">"None. The whole schedule fits."</li>
    }
    for lowering in conversion.lowered key lowering.index {
      <li><b>"{step_title(plan, lowering.index)}."</b>" {explain_lowering(lowering)}"</li>
    }
    for repacing in @repacings key repacing.index {
      <li>
        <b>"{step_title(plan, repacing.index)}."</b>" {explain_repacing(repacing, bench.scale)}"
      </li>
    }
    for i, compromise in bench.compromises key i {
      <li class.risky={compromise.is_hurried}>
        <b>"{compromise_title(plan, compromise)}."</b>
        " {explain_compromise(compromise, bench.scale)}"
      </li>
    }
  </ul>
}

view Lags(plan: Plan, ability: Ability) {
  live lags = lags_in(ability.predict(plan.segments))
  live measured_to = bench.kiln.hottest_measured().to(ability.scale)

  <ul class="lags">
    if plan.segments.any(it => it.target > @measured_to.degrees) {
      <li class="risky">
        "Your kiln's rates stop at {wording.temperature(@measured_to)}. Above that it may be slower, or never reach the peak."
      </li>
    } else if @lags.is_empty() {
      <li class="clear">"Nowhere. It keeps up with every rate."</li>
    }
    for i, lag in @lags key i {
      <li>
        <b>"{segment_title(plan, lag.segment)}."</b>
        " {explain_lag(lag, plan.segments[lag.segment].speed, ability.scale)}"
      </li>
    }
  </ul>
}

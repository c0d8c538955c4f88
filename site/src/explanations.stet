// Puts lags and compromises into sentences, for the page and for the entry card.
import ./rules/appraisal { fragile_below }
import ./rules/compromises { Compromise }
import ./rules/conversion { Plan }
import ./rules/limit { Lowering }
import ./rules/places { place_of, program_for_step }
import ./rules/prediction { Lag, whole }
import ./rules/repacing { Repacing }
import ./rules/scales { Scale, Temperature }
import ./rules/segments { Speed }
import ./rules/whole_run { WholeRun }
import ./wording { degrees, duration, pace, rate, rounded_duration, speed, temperature }

// Names the segment at `index`, among all of the plan's.
pub fn segment_title(plan: Plan, index: Int) -> Text {
  if plan.programs.size == 1 { return "Segment {index + 1}" }
  place = place_of(plan, index)
  "Program {place.program + 1}, segment {place.segment + 1}"
}

pub fn step_title(plan: Plan, step: Int) -> Text {
  if plan.programs.size == 1 { return "Step {step + 1}" }
  "Step {step + 1}, in program {program_for_step(plan, step) + 1}"
}

pub fn explain_lag(lag: Lag, asked: Speed, scale: Scale) -> Text {
  stretch = "from {degrees(lag.from, scale)} to {degrees(lag.to, scale)}"
  moves = if lag.to > lag.from { "heats" } else { "cools" }
  "It asks for {speed(asked, scale)}, but {stretch} your kiln {moves} as slowly as "
    + "{rate(lag.slowest, scale)}. That adds {rounded_duration(lag.minutes_lost)}."
}

pub fn explain_lowering(it: Lowering) -> Text {
  "It's lowered from {temperature(it.from)} to your kiln's limit of {temperature(it.to)}."
}

pub fn explain_repacing(it: Repacing, scale: Scale) -> Text {
  target = degrees(it.target, scale)
  match (it.asked, it.speed) {
    (:over(minutes), _) if it.is_leveled =>
      "It's to take {duration(minutes)}, but both its ends are now at the limit of {target}, "
        + "so it takes no time."
    (:over(minutes), _) if it.degrees == 0 =>
      "It's to take {duration(minutes)}, but the kiln is already at {target}, so it takes no time. "
        + "If that's a hold, write “hold” before the time."
    (:over(minutes), :per_hour(nearest)) => {
      taken = rounded_duration(F64(it.degrees * 60) / F64(nearest))
      "It's to reach {target} in {duration(minutes)}, "
        + "but the nearest rate is {rate(nearest, scale)}, which takes {taken}."
    }
    else =>
      "Its pace to {target} ({pace(it.asked)}) is too fast to key in, so it runs at full speed."
  }
}

pub fn explain_whole_run(it: WholeRun) -> Text {
  linked = it.linked else return "Even four programs wouldn't run it whole, linked or by hand."
  if it.by_hand == linked {
    return "{linked} programs would run it whole, linked or by hand."
  }

  by_hand = if it.by_hand is some(count) { "it would take {count}" } else { "even four wouldn't" }
  "{linked} linked programs would run it whole. By hand, {by_hand}."
}

pub fn compromise_title(plan: Plan, compromise: Compromise) -> Text {
  if compromise.index is some(index) { return segment_title(plan, index) }
  if plan.programs.size == 1 { "The ending" } else { "The ending of program {plan.programs.size}" }
}

pub fn explain_compromise(compromise: Compromise, scale: Scale) -> Text {
  var sentences: List<Text> = [what_happens_instead(compromise, scale)]
  for lost in compromise.lost_holds {
    sentences.push("The {duration(lost.hold)} hold at {degrees(lost.target, scale)} is left out.")
  }

  for turn in compromise.lost_turns {
    sentences.push(
      "The kiln no longer turns back at {degrees(turn, scale)}, so a ring may be lost."
    )
  }

  added = whole(compromise.minutes_added)
  sentences.push(match added {
    0 => "It takes the same time."
    else => "It takes {duration(added.abs())} {if added > 0 { "more" } else { "less" }}."
  })

  if compromise.is_hurried {
    limit = temperature(Temperature { degrees: fragile_below, scale: :celsius }.to(scale))
    sentences.push(
      "Somewhere below {limit} it's faster than the notes, which can crack damp or thick pots."
    )
  }

  sentences.join(" ")
}

fn what_happens_instead(compromise: Compromise, scale: Scale) -> Text {
  (stand_in, from) = (compromise.stand_in, degrees(compromise.from, scale))
  ramps = compromise.replaced.map(it => "{speed(it.speed, scale)} to {degrees(it.target, scale)}")
  instead = if compromise.index is none {
    "The kiln switches off at {from}"
  } else if stand_in.target == compromise.from {
    "The kiln stays at {from}"
  } else {
    "One ramp at {speed(stand_in.speed, scale)} goes from {from} to {degrees(stand_in.target, scale)}"
  }

  "{instead}, in place of {ramps.join(", then ")}."
}

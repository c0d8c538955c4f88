// Finds the steps and holds that could spoil a firing. Words can't always tell a remark from an
// order, so this goes by what was read, whatever its wording.
import ../rules/scales { Scale, Temperature }
import ../rules/steps { Step, peak_of }
import ./fidelity { has_mistake, is_warned_if_long, is_warned_if_risky }
import ./noted { NotedStep, steps_of }
import ./phrases { Phrase }
import ./remarks { Remark }
import ./tokens { Span }

// This is 50°F, in ticks.
const near_peak = 50 * Scale.fahrenheit.ticks

// A longer hold at the peak, in minutes, can run the glaze off.
const longest_usual_peak = 60

// A longer hold anywhere, in minutes, may well be a wait, or not be about the firing at all.
const longest_usual_hold = 12.0 * 60.0

// Adds a warning for each hazard to the `remarks` that have been made so far.
pub fn with_hazards_marked(
  remarks: [Remark],
  noted: [NotedStep],
  phrases: [Phrase],
) -> List<Remark> {
  claim every it in remarks { result.has(it) }
  claim has_mistake(result) or every it in phrases { is_warned_if_long(it, result) }
  claim every i in 0..noted.size { is_warned_if_risky(noted, i, result) }

  with_long_holds_marked(remarks, phrases) + risky_steps_in(noted)
}

// A hold needs no second warning if it's left out, or its length is already in doubt.
fn with_long_holds_marked(remarks: [Remark], phrases: [Phrase]) -> List<Remark> {
  claim every it in remarks { result.has(it) }
  claim has_mistake(result) or every it in phrases { is_warned_if_long(it, result) }

  var warned = Set<Span>()
  for remark in remarks {
    invariant every span in warned {
      any it in remarks { it.span == span and it.reason.severity != :guess }
    }

    if remark.reason.severity != :guess and remark.reason != :placed_by_guess {
      _ = warned.add(remark.span)
    }
  }

  var marked: List<Remark> = remarks
  for phrase in phrases {
    is_long = phrase.meaning is :hold(minutes) and minutes > longest_usual_hold
    if is_long and not warned.has(phrase.span) {
      marked.push(Remark { reason: :long_hold, span: phrase.span })
    }
  }

  marked
}

fn risky_steps_in(noted: [NotedStep]) -> List<Remark> {
  claim every i in 0..noted.size { is_warned_if_risky(noted, i, result) }

  if noted.is_empty() { return [] }
  steps = steps_of(noted)
  peak = peak_of(steps)
  var remarks = List<Remark>(), hottest = 0
  for at, step in steps {
    invariant every it in steps[..at] { it.target.ticks() <= hottest }
    invariant (at == 0 and hottest == 0) or any it in steps[..at] { it.target.ticks() == hottest }
    invariant every i in 0..at { is_warned_if_risky(noted, i, remarks) }

    if at > 0 and steps[at - 1].target.ticks() < hottest - near_peak <= step.target.ticks() {
      remarks.push(Remark { reason: :return_to_peak, span: noted[at].source.target })
    }

    if step.hold > 0 and is_held_already(steps[..at], step.target) {
      remarks.push(Remark { reason: :doubled_hold, span: noted[at].source.hold })
    }

    if step.hold > longest_usual_peak and is_level(step.target, peak) {
      remarks.push(Remark { reason: :long_at_peak, span: noted[at].source.hold })
    }

    hottest = max(hottest, step.target.ticks())
  }

  remarks
}

// A step that goes nowhere doesn't part two holds.
fn is_held_already(before: [Step], target: Temperature) -> Bool {
  last = before.last_where(it => it.hold > 0 or not is_level(it.target, target)) else return false
  is_level(last.target, target)
}

// Within a degree is level, since the two may be in different scales.
fn is_level(one: Temperature, other: Temperature) -> Bool {
  (one.ticks() - other.ticks()).abs() <= Scale.celsius.ticks
}

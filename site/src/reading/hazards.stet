// Finds the steps that could spoil a firing. Words can't always tell a remark from an order, so
// this goes by the steps alone.
import ../rules/scales { Scale }
import ../rules/steps { Step }
import ./fidelity { is_warned_if_risky }
import ./remarks { Remark, Source }

// This is 50°F, in ticks.
const near_peak = 50 * Scale.fahrenheit.ticks

pub fn hazards_in(steps: [Step], sources: [Source]) -> List<Remark> {
  proved require sources.size == steps.size
  claim every i, source in sources { is_warned_if_risky(steps, i, source, result) }

  var remarks = List<Remark>(), hottest = 0
  for at, step in steps {
    invariant every it in steps[..at] { it.target.ticks() <= hottest }
    invariant (at == 0 and hottest == 0) or any it in steps[..at] { it.target.ticks() == hottest }
    invariant every i in 0..at { is_warned_if_risky(steps, i, sources[i], remarks) }

    if at > 0 and steps[at - 1].target.ticks() < hottest - near_peak <= step.target.ticks() {
      remarks.push(Remark { reason: :return_to_peak, span: sources[at].target })
    }

    if step.hold > 0 and follows_hold(steps[..at], step) {
      remarks.push(Remark { reason: :doubled_hold, span: sources[at].hold })
    }

    hottest = max(hottest, step.target.ticks())
  }

  remarks
}

// A step that goes nowhere doesn't part two holds.
fn follows_hold(before: [Step], step: Step) -> Bool {
  last = before.last_where(it => it.hold > 0 or not is_level(it, step)) else return false
  is_level(last, step)
}

// Within a degree is level, since the two may be in different scales.
fn is_level(one: Step, other: Step) -> Bool {
  (one.target.ticks() - other.target.ticks()).abs() <= Scale.celsius.ticks
}

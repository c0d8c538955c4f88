// A schedule as the notes give it, in any mix of scales, and how it's brought into one scale.
import ./scales { Rate, Scale, Temperature, ticks_in }

// A controller's display stops at 99 hours and 59 minutes.
pub const longest_hold = 99 * 60 + 59

pub type Minutes = Int where 0 <= it <= longest_hold
pub type Pace = full | rate(Rate) | over(Minutes)

// A climb or a drop, and then a hold, which may last no time.
pub data Step { target: Temperature, pace: Pace, hold: Minutes = 0, is_protected: Bool = false }

pub fn peak_of(steps: [Step]) -> Temperature {
  require not steps.is_empty()
  claim any step in steps { step.target == result }
  claim every step in steps { step.target.ticks() <= result.ticks() }

  hottest = steps.max_by(step => step.target.ticks()) else panic("there's at least one step")
  hottest.target
}

// A controller takes whole degrees. This gives the nearest one that isn't above the peak.
pub fn setting_for(wanted: Temperature, peak: Temperature, scale: Scale) -> Temperature {
  claim result.scale == scale
  claim (result.ticks() - wanted.ticks()).abs() < scale.ticks
  claim if wanted.scale == scale { result == wanted }
  claim result == wanted.to(scale) or wanted.to(scale).ticks() > peak.ticks()
  claim if wanted.ticks() <= peak.ticks() { result.ticks() <= peak.ticks() }

  nearest = wanted.to(scale)
  if nearest.ticks() <= peak.ticks() { nearest } else { wanted.rounded_down_to(scale) }
}

pub fn unify_scales(steps: [Step], scale: Scale) -> List<Step> {
  require not steps.is_empty()
  claim result.size == steps.size
  claim every i, step in steps {
    result[i].target == setting_for(step.target, peak_of(steps), scale)
      and result[i].hold == step.hold
      and result[i].is_protected == step.is_protected
      and is_same_pace(result[i].pace, step.pace, scale)
  }

  peak = peak_of(steps)
  steps.map(step => Step {
    ..step,
    target: setting_for(step.target, peak, scale),
    pace: step.pace.to(scale),
  })
}

// A rate becomes the nearest whole one in `scale`, and any other pace stays as it is.
spec fn is_same_pace(unified: Pace, written: Pace, scale: Scale) -> Bool {
  :rate(asked) = written else return unified == written
  :rate(rate) = unified else return false
  error = ticks_in(rate.per_hour, scale) - ticks_in(asked.per_hour, asked.scale)
  rate.scale == scale and 2 * error.abs() < ticks_in(1, scale)
}

fn Pace.to(self, scale: Scale) -> Pace {
  claim is_same_pace(result, self, scale)

  if self is :rate(rate) { :rate(rate.to(scale)) } else { self }
}

// The hottest that the potter will have her kiln set to, and how a schedule is brought down to it.
import ./scales { Scale, Temperature }
import ./steps { Step }

pub const lowest_limit = Temperature { degrees: 600, scale: :celsius }

// It stays in the scale that it was typed in, so switching scales back and forth never changes it.
pub type Limit = Temperature where it.ticks() >= lowest_limit.ticks()

// The step at `index` would have been set to `from`.
pub data Lowering { index: Int, from: Temperature, to: Temperature }

// Returns none for anything but whole degrees that a limit can have.
pub fn read_limit(typed: Str, scale: Scale) -> Limit? {
  spec low = if scale == :celsius { 600 } else { 1112 }
  spec high = if scale == :celsius { 1400 } else { 2552 }
  claim (result is not none) == (typed.trim().to_int() is some(degrees) and low <= degrees <= high)
  claim if result is some(it) { it.scale == scale and typed.trim().to_int() == it.degrees }

  Limit.of(try Temperature.checked(try typed.trim().to_int(), scale))
}

// Gives `setting`, or if that's above the limit, the hottest whole degree of its scale that isn't.
pub fn kept_under(setting: Temperature, limit: Limit?) -> Temperature {
  claim result.scale == setting.scale
  claim if limit is some(most) and setting.ticks() > most.ticks() {
    result.ticks() <= most.ticks() < result.ticks() + setting.scale.ticks
  } else {
    result == setting
  }

  most = limit else return setting
  if setting.ticks() > most.ticks() { most.rounded_down_to(setting.scale) } else { setting }
}

// The steps have to be in the controller's scale already, since rounding can take one past the
// limit.
pub fn lower_steps(steps: [Step], limit: Limit?) -> List<Step> {
  claim result.size == steps.size
  claim every i, step in steps {
    result[i].target == kept_under(step.target, limit)
      and result[i].pace == step.pace
      and result[i].hold == step.hold
      and result[i].is_protected == step.is_protected
  }

  steps.map(step => Step { ..step, target: kept_under(step.target, limit) })
}

pub fn lowerings_in(steps: [Step], limit: Limit?) -> List<Lowering> {
  claim every it in result {
    steps.get(it.index)?.target == it.from
      and it.to == kept_under(it.from, limit)
      and it.to != it.from
  }

  claim every i, step in steps {
    kept_under(step.target, limit) == step.target or any it in result { it.index == i }
  }

  var found = List<Lowering>()
  for index, step in steps {
    to = kept_under(step.target, limit)
    if to != step.target { found.push(Lowering { index, from: step.target, to }) }
  }

  found
}

// Finds the protected holds that can't keep their temperature. One that only has to be rounded
// down can, as it does at any peak.
pub fn holds_above(limit: Limit?, steps: [Step], scale: Scale) -> List<Step> {
  claim result == steps.filter(it => it.is_protected and is_out_of_reach(it.target, limit, scale))

  most = limit else return []
  steps.filter(it => it.is_protected and it.target.rounded_down_to(scale).ticks() > most.ticks())
}

// The hottest that the controller may be set to falls short of `wanted` by a degree or more.
pub spec fn is_out_of_reach(wanted: Temperature, limit: Limit?, scale: Scale) -> Bool {
  limit is some(most) and wanted.ticks() - most.rounded_down_to(scale).ticks() >= scale.ticks
}

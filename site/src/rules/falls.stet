// The kiln is off between two programs that are started by hand. A fall is a segment where that
// makes no difference, since the kiln would be cooling with its power off anyway.
import ./prediction { Ability, total_minutes, whole }
import ./segments { Segment, start_of }

// Any less wouldn't leave the potter time to start the next program.
pub const shortest_window = 10

// Gives each segment's window, or none if it isn't a fall.
pub fn windows_in(merged: [Segment], ability: Ability) -> List<Int?> {
  claim result.size == merged.size
  claim every i in 1..merged.size {
    (from, to) = (merged[i - 1].target, merged[i].target)
    result[i]
      == if is_fall(merged, i, ability) { some(window_for(from, to, ability)) } else { none }
  }

  List.filled_by(merged.size, index => {
    (from, segment) = (start_of(merged, index, ability.scale.room), merged[index])

    // Switching off does as well as a last segment that only cools.
    is_needless = index == merged.size - 1 and segment.hold == 0
    if is_needless or not cools_freely(from, segment, ability) { return none }
    window = window_for(from, segment.target, ability)
    if window >= shortest_window { window } else { none }
  })
}

pub spec fn is_fall(merged: [Segment], index: Int, ability: Ability) -> Bool {
  if not 0 < index < merged.size { return false }
  can_be_off_for(merged[index - 1].target, merged[index], ability)
    and (index + 1 < merged.size or merged[index].hold > 0)
}

// The segment cools, the kiln would need no power for any degree of it, and there's time to get to
// the controller.
pub spec fn can_be_off_for(from: Int, segment: Segment, ability: Ability) -> Bool {
  needs_power = segment.speed is :per_hour(rate)
    and any degrees in segment.target + 1..=from { rate < ability.cooling_at(degrees) }
  segment.target < from and not needs_power and window_for(from, segment.target, ability) >= 10
}

fn cools_freely(from: Int, segment: Segment, ability: Ability) -> Bool {
  if segment.target >= from { return false }
  :per_hour(rate) = segment.speed else return true
  every degrees in segment.target + 1..=from { rate >= ability.cooling_at(degrees) }
}

// The minutes that the kiln takes to cool by itself.
pub fn window_for(from: Int, to: Int, ability: Ability) -> Int {
  whole(total_minutes(ability.predict_from(from, [Segment { speed: :full, target: to }])))
}

// The kiln is off between two programs that are started by hand. A fall is a segment where that
// makes no difference, since the kiln would be cooling with its power off anyway.
import ./prediction { Ability, total_minutes, whole }
import ./segments { Segment, start_of }

// Any less wouldn't leave the potter time to start the next program.
pub const shortest_window = 10

// Gives each segment's window, or none if it isn't a fall.
pub fn windows_in(merged: [Segment], ability: Ability) -> List<Int?> {
  List.filled_by(merged.size, index => {
    (from, segment) = (start_of(merged, index, ability.scale.room), merged[index])

    // Switching off does as well as a last segment that only cools.
    is_needless = index == merged.size - 1 and segment.hold == 0
    if is_needless or not cools_freely(from, segment, ability) { return none }
    window = window_for(from, segment.target, ability)
    if window >= shortest_window { window } else { none }
  })
}

fn cools_freely(from: Int, segment: Segment, ability: Ability) -> Bool {
  if segment.target >= from { return false }
  :per_hour(rate) = segment.speed else return true
  every degrees in segment.target + 1..=from { rate >= ability.cooling_at(degrees) }
}

// The minutes that the kiln takes to cool by itself.
pub fn window_for(from: Int, to: Int, ability: Ability) -> Int {
  whole(total_minutes(ability.predict_from(from, [Segment { speed: :full, target: to }])))
}

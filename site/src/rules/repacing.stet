// Finds the steps whose pace the controller can't be given, however much memory it has.
import ./conversion { Conversion }
import ./segments { Speed, start_of }
import ./steps { Pace }

// The step at `index` asked for one pace, and moves so many `degrees` to `target` at another.
// `is_leveled` says that it had a distance to go until it was brought under the limit.
pub data Repacing {
  index: Int,
  asked: Pace,
  speed: Speed,
  degrees: Int,
  target: Int,
  is_leveled: Bool,
}

pub fn repacings_in(conversion: Conversion) -> List<Repacing> {
  (unlimited, room) = (conversion.unlimited, conversion.ability.scale.room)
  var found = List<Repacing>()
  for index, segment in conversion.rated {
    from = start_of(conversion.rated, index, room)
    (asked, degrees) = (conversion.unified[index].pace, (segment.target - from).abs())
    if is_far_off(asked, segment.speed, degrees) {
      is_leveled = degrees == 0 and unlimited[index].target != start_of(unlimited, index, room)
      found.push(Repacing {
        index,
        asked,
        speed: segment.speed,
        degrees,
        target: segment.target,
        is_leveled,
      })
    }
  }

  found
}

// A rate is a whole number, so a timed ramp is seldom exact. It may be a tenth longer or shorter.
fn is_far_off(asked: Pace, speed: Speed, degrees: Int) -> Bool {
  match (asked, speed) {
    (:rate(_), :full) => degrees > 0
    (:over(minutes), :full) => minutes > 0
    (:over(minutes), :per_hour(rate)) => 10 * (degrees * 60 - rate * minutes).abs() > rate * minutes
    (:full, _) | (:rate(_), :per_hour(_)) => false
  }
}

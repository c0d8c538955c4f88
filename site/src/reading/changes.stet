// Follows a change, such as "drop 100°F", from where the kiln is.
import ../rules/scales { Scale, Temperature, ticks_in }

// Less than a degree, in hundredths of a tick.
pub type Excess = Int where 0 <= it < 900

// The answer is rounded down, so that it can't raise the peak. What's dropped is carried to the
// next change, or a staircase in the other scale would sink a little further at each step.
pub fn changed(
  from: Temperature,
  excess: Excess,
  degrees: F64,
  scale: Scale,
) -> (Temperature, Excess)? {
  // A change converts as a rate does, and no part of it is lost.
  claim if result is some((to, left)) {
    to.scale == from.scale
      and left < ticks_in(100, to.scale)
      and size_of(degrees, scale) == (to.ticks() * 100 + left) - (from.ticks() * 100 + excess)
  }

  hundredths = try (degrees * 100.0).floor().to_int()
  exact = from.ticks() * 100 + excess + hundredths * scale.ticks
  degree = from.scale.ticks * 100
  to = try Temperature.checked(exact.floor_div(degree) + from.scale.freezing, from.scale)
  (to, exact.floor_mod(degree))
}

// This is in hundredths of a tick.
pub spec fn size_of(degrees: F64, scale: Scale) -> Int? {
  ticks_in(try (degrees * 100.0).floor().to_int(), scale)
}

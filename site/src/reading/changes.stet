// Follows a change, such as "drop 100°F", from where the kiln is.
import ../rules/scales { Scale, Temperature, ticks_in }

// A whole temperature, and the part of a degree above it, in hundredths of a tick.
pub data Exact { whole: Temperature, excess: Int = 0 } where 0 <= excess < whole.scale.ticks * 100

// The part of a degree is carried to the next change, or a staircase in the other scale would sink
// a little further at each step.
pub fn Exact.changed_by(self, degrees: F64, scale: Scale) -> Exact? {
  // A change converts as a rate does, and no part of it is lost.
  claim if result is some(to) {
    to.whole.scale == @whole.scale
      and size_of(degrees, scale) == (to.whole.ticks() - @whole.ticks()) * 100 + to.excess - @excess
  }

  claim if result is some(to) and degrees < 0.0 { to.whole.ticks() <= @whole.ticks() }

  hundredths = try (degrees * 100.0).floor().to_int()
  amount = @whole.ticks() * 100 + @excess + hundredths * scale.ticks
  degree = @whole.scale.ticks * 100
  whole = try Temperature.checked(amount.floor_div(degree) + @whole.scale.freezing, @whole.scale)
  Exact { whole, excess: amount.floor_mod(degree) }
}

// This is in hundredths of a tick.
pub spec fn size_of(degrees: F64, scale: Scale) -> Int? {
  ticks_in(try (degrees * 100.0).floor().to_int(), scale)
}

// Temperatures and rates are separate types because they convert differently. A temperature shifts
// by the 32 degrees between the scales' zeros, and a rate doesn't.
import json { Json }

// A tick is a ninth of a Celsius degree and a fifth of a Fahrenheit one, so whole degrees of either
// scale can be compared without rounding. Every firing starts at `room`, and no pottery kiln goes
// above `hottest`.
pub table Scale | symbol: Str | ticks: Int | freezing: Int | room: Int | hottest: Int {
  celsius       | "°C"        | 9          | 0             | 20        | 1400
  fahrenheit    | "°F"        | 5          | 32            | 68        | 2552
}

pub type PerHour = Int where it >= 1

pub data Temperature { degrees: Int, scale: Scale } where scale.room <= degrees <= scale.hottest
pub data Rate { per_hour: PerHour, scale: Scale }

pub Scale is Json
pub Temperature is Json
pub Rate is Json

// Returns none for a temperature that no kiln could be set to.
pub fn Temperature.checked(degrees: Int, scale: Scale) -> Temperature? {
  if scale.room <= degrees <= scale.hottest { Temperature { degrees, scale } } else { none }
}

// Counts the ticks above the freezing point of water.
pub fn Temperature.ticks(self) -> Int { (@degrees - @scale.freezing) * @scale.ticks }

// Converts to the nearest whole degree.
pub fn Temperature.to(self, scale: Scale) -> Temperature {
  claim result.scale == scale
  claim match (@scale, scale) {
    (:celsius, :fahrenheit) => (5 * result.degrees - (9 * @degrees + 5 * 32)).abs() <= 2
    (:fahrenheit, :celsius) => (9 * result.degrees - 5 * (@degrees - 32)).abs() <= 4
    else => result.degrees == @degrees
  }

  Temperature { degrees: divide_to_nearest(@ticks(), scale.ticks) + scale.freezing, scale }
}

// Converts to the hottest whole degree that's no hotter than this.
pub fn Temperature.rounded_down_to(self, scale: Scale) -> Temperature {
  claim result.scale == scale
  claim match (@scale, scale) {
    (:celsius, :fahrenheit) => result.degrees == @degrees * 9 / 5 + 32
    (:fahrenheit, :celsius) => result.degrees == (@degrees - 32) * 5 / 9
    else => result.degrees == @degrees
  }

  Temperature { degrees: @ticks() / scale.ticks + scale.freezing, scale }
}

// Converts to the nearest whole degree an hour.
pub fn Rate.to(self, scale: Scale) -> Rate {
  claim result.scale == scale
  claim match (@scale, scale) {
    (:celsius, :fahrenheit) => (5 * result.per_hour - 9 * @per_hour).abs() <= 2
    (:fahrenheit, :celsius) => (9 * result.per_hour - 5 * @per_hour).abs() <= 4
    else => result.per_hour == @per_hour
  }

  Rate { per_hour: divide_to_nearest(@per_hour * @scale.ticks, scale.ticks), scale }
}

pub fn divide_to_nearest(amount: Int, divisor: Int) -> Int {
  require amount >= 0 and divisor > 0

  (2 * amount + divisor) / (2 * divisor)
}

// The size of a change of temperature, or of a rate. Neither shifts between the scales.
pub spec fn ticks_in(degrees: Int, scale: Scale) -> Int {
  if scale == :celsius { degrees * 9 } else { degrees * 5 }
}

// The claims about the peak compare ticks, so ticks have to agree with the schoolbook formula.
pub proof fn ticks_order_by_heat(a: Temperature, b: Temperature) {
  claim if a.scale == b.scale { (a.ticks() <= b.ticks()) == (a.degrees <= b.degrees) }
  claim if a.scale == :celsius and b.scale == :fahrenheit {
    a.ticks() - b.ticks() == 9 * a.degrees - 5 * (b.degrees - 32)
  }
}

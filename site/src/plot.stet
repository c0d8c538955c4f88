// Lays a firing out on a chart. Positions are percentages, from the chart's top left corner.
import ./rules/prediction { Leg, total_minutes, whole }

// A leg, and the minute at which it starts.
pub data Stretch { start: F64, leg: Leg }

// The chart spans `hours` across, and the temperatures from `low` to `high`.
pub data Frame { hours: Int, hour_step: Int, low: Int, high: Int, degree_step: Int }

// What the kiln is doing at some minute.
pub data Spot { minutes: F64, degrees: Int, leg: Leg }

pub fn timeline(legs: [Leg]) -> List<Stretch> {
  var stretches = List<Stretch>(), start = 0.0
  for leg in legs {
    stretches.push(Stretch { start, leg })
    start += leg.minutes
  }

  stretches
}

pub fn Stretch.end(self) -> F64 { @start + @leg.minutes }

// The same legs in a kiln that never lags.
pub fn as_asked(legs: [Leg]) -> List<Leg> {
  legs.map(leg => Leg { ..leg, minutes: leg.asked_minutes })
}

pub fn from_peak(legs: [Leg], peak: Int) -> List<Leg> {
  legs[(legs.find_where(leg => leg.from == peak) else legs.size)..]
}

// Gives the minute of the `shown` legs at which a segment starts, or none if it starts before
// them. They're the last of `all` the legs.
pub fn minute_of(segment: Int, shown: [Leg], all: [Leg]) -> F64? {
  if all[..all.size - shown.size].any(leg => leg.segment >= segment) { return none }
  total_minutes(shown.filter(leg => leg.segment < segment))
}

// After the firing's end, this stays at its last moment.
pub fn spot_at(legs: [Leg], minutes: F64) -> Spot? {
  stretch = try timeline(legs).last_where(it => it.start <= max(0.0, minutes))
  leg = stretch.leg
  elapsed = (minutes - stretch.start).clamp(0.0, leg.minutes)
  degrees = leg.from + whole(F64(leg.to - leg.from) * elapsed / leg.minutes)
  Spot { minutes: stretch.start + elapsed, degrees, leg }
}

// Returns none if neither curve has anything to draw.
pub fn Frame.around(first: [Leg], second: [Leg]) -> Frame? {
  legs = first + second
  coolest = try legs.map(leg => min(leg.from, leg.to)).min()
  hottest = try legs.map(leg => max(leg.from, leg.to)).max()
  hours = whole((max(total_minutes(first), total_minutes(second)) / 60.0).ceil())
  degree_step = round_step(max(50, hottest - coolest), 7)
  headroom = degree_step * 2 / 3
  Frame {
    hours,
    hour_step: round_step(hours, 10),
    low: max(0, coolest - headroom),
    high: hottest + headroom,
    degree_step,
  }
}

// Gives the least of 1, 2, 5, 10, 20 and so on that covers a span in `most` steps.
fn round_step(span: Int, most: Int) -> Int {
  var power = 1
  loop {
    for step in [power, 2 * power, 5 * power] {
      if step * most >= span { return step }
    }

    power *= 10
  }
}

pub fn Frame.x(self, minutes: F64) -> F64 { to_hundredths(100.0 * minutes / F64(@hours * 60)) }

pub fn Frame.y(self, degrees: Int) -> F64 {
  to_hundredths(100.0 * F64(@high - degrees) / F64(@high - @low))
}

fn to_hundredths(amount: F64) -> F64 { (amount * 100.0).round() / 100.0 }

pub fn Frame.hour_marks(self) -> List<Int> { multiples(@hour_step, 0, @hours) }
pub fn Frame.degree_marks(self) -> List<Int> { multiples(@degree_step, @low, @high) }

fn multiples(step: Int, low: Int, high: Int) -> List<Int> {
  first = low.ceil_div(step)
  List.filled_by(high / step - first + 1, i => (first + i) * step)
}

// The corners of a curve, as an SVG polyline takes them.
pub fn Frame.points(self, legs: [Leg]) -> Text {
  first = legs.first() else return ""
  corners = timeline(legs).map(it => "{@x(it.end())},{@y(it.leg.to)}")
  "0,{@y(first.from)} {corners.join(" ")}"
}

// Predicts how a kiln follows a program. It moves at the programmed rate, or at its own if that's
// slower, and the controller waits for it to arrive before timing a hold.
import ./kiln { Kiln }
import ./scales { PerHour, Scale }
import ./segments { Segment, Speed, start_of }

// A kiln's bands in one scale. The last band's rates also stand for everything above it.
pub type Ability { pub readonly scale: Scale, bands: List<BandRates> }
type BandRates { top: Int, heating: PerHour, cooling: PerHour }

// One straight piece of the curve, within the segment whose index is `segment`. Full speed asks
// for just the time that the kiln needs, so it never lags.
pub data Leg { segment: Int, from: Int, to: Int, minutes: F64, asked_minutes: F64 }

// A stretch of one ramp where the kiln can't keep up, and manages only `slowest` at its worst.
pub data Lag { segment: Int, from: Int, to: Int, slowest: Int, minutes_lost: F64 }

pub fn Ability.new(kiln: Kiln, scale: Scale) -> Ability {
  bands = kiln.bands.map(band => BandRates {
    top: band.top.to(scale).degrees,
    heating: band.heating.to(scale).per_hour,
    cooling: band.cooling.to(scale).per_hour,
  })

  Ability { scale, bands }
}

pub fn Ability.predict(self, segments: [Segment]) -> List<Leg> {
  @predict_from(@scale.room, segments)
}

pub fn Ability.predict_from(self, start: Int, segments: [Segment]) -> List<Leg> {
  var legs = List<Leg>()
  for index, segment in segments {
    var from = start_of(segments, index, start)
    for to in @waypoints(from, segment.target) {
      legs.push(@ramp_leg(index, from, to, segment.speed))
      from = to
    }

    if segment.hold > 0 {
      minutes = F64(segment.hold)
      legs.push(Leg { segment: index, from, to: from, minutes, asked_minutes: minutes })
    }
  }

  legs
}

// Lists the edges of bands that a ramp crosses, and then its target.
fn Ability.waypoints(self, from: Int, to: Int) -> List<Int> {
  if from == to { return [] }
  edges = @bands[..@bands.size - 1].map(band => band.top)
  var crossed = edges.filter(edge => min(from, to) < edge < max(from, to))
  crossed.dedup()  // Two edges in Fahrenheit can round to one in Celsius.
  if to < from { crossed.reverse() }
  crossed + [to]
}

fn Ability.ramp_leg(self, segment: Int, from: Int, to: Int, speed: Speed) -> Leg {
  band = @band_at(max(from, to))
  possible = if to > from { band.heating } else { band.cooling }
  asked = if speed is :per_hour(rate) { rate } else { possible }
  degrees = F64((to - from).abs())
  Leg {
    segment,
    from,
    to,
    minutes: degrees * 60.0 / F64(min(asked, possible)),
    asked_minutes: degrees * 60.0 / F64(asked),
  }
}

// How fast the kiln cools by itself, from `degrees` to one degree less.
pub fn Ability.cooling_at(self, degrees: Int) -> PerHour { @band_at(degrees).cooling }

fn Ability.band_at(self, degrees: Int) -> BandRates {
  @bands.first_where(it => degrees <= it.top) else @bands[@bands.size - 1]
}

pub fn Leg.is_hold(self) -> Bool { @from == @to }
pub fn Leg.is_lagging(self) -> Bool { @minutes > @asked_minutes }
pub fn Leg.per_hour(self) -> Int { whole(F64((@to - @from).abs()) * 60.0 / @minutes) }

pub fn total_minutes(legs: [Leg]) -> F64 { legs.sum(leg => leg.minutes) }

pub fn whole(amount: F64) -> Int {
  amount.round().to_int() else panic("a firing's figures are finite")
}

// Leaves out any lag that rounds to no minutes.
pub fn lags_in(legs: [Leg]) -> List<Lag> {
  var lags = List<Lag>()
  for leg in legs.filter(it => it.is_lagging()) {
    carries_on = lags.last() is some(last) and last.segment == leg.segment and last.to == leg.from
    if not carries_on {
      (segment, from) = (leg.segment, leg.from)
      lags.push(Lag { segment, from, to: from, slowest: leg.per_hour(), minutes_lost: 0.0 })
    }

    edit lag = lags[lags.size - 1]
    lag.to = leg.to
    lag.slowest = min(lag.slowest, leg.per_hour())
    lag.minutes_lost += leg.minutes - leg.asked_minutes
  }

  lags.filter(lag => whole(lag.minutes_lost) > 0)
}

import ./merging { merge_redundant }
import ./shorthand { plain_kiln, ramp, rush }

fn predict(segments: [Segment]) -> List<Leg> { Ability(plain_kiln(), :celsius).predict(segments) }

test "a ramp slows down in each band where the kiln can't keep up" {
  legs = predict([ramp(240, 1280, hold: 10), rush(1010)])
  expect legs.map(leg => (leg.to, leg.minutes, leg.asked_minutes)) == [
    (620, 150.0, 150.0),
    (1100, 240.0, 120.0),
    (1280, 180.0, 45.0),
    (1280, 10.0, 10.0),
    (1100, 30.0, 30.0),
    (1010, 30.0, 30.0),
  ]
  expect lags_in(legs)
    == [Lag { segment: 0, from: 620, to: 1280, slowest: 60, minutes_lost: 255.0 }]
}

test "a drop can lag too" {
  legs = predict([rush(700), ramp(120, 500)])
  expect lags_in(legs) == [Lag { segment: 1, from: 620, to: 500, slowest: 60, minutes_lost: 60.0 }]
}

test "a kiln that was measured in Celsius takes as long in Fahrenheit" {
  expect total_minutes(Ability(plain_kiln(), :fahrenheit).predict([rush(2336)])) == 540.0
  expect total_minutes(predict([rush(1280)])) == 540.0
}

// These have few values, so that neighbors often share a rate or a temperature.
type Hundreds = Int where 1 <= it <= 14
type Few = Int where 0 <= it <= 3

fn drawn(choices: [(Few, Hundreds, Few)]) -> List<Segment> {
  choices.map(((speed, target, hold)) => {
    if speed == 0 { rush(target * 100, hold) } else { ramp(speed * 90, target * 100, hold) }
  })
}

test "a firing takes as long as stepping through it a degree at a time" (
  choices: List<(Few, Hundreds, Few)>,
) {
  var now = 20, minutes = 0.0
  for segment in drawn(choices) {
    asked = if segment.speed is :per_hour(rate) { rate } else { 9999 }
    while now < segment.target {
      minutes += 60.0 / F64(min(asked, if now < 620 { 300 } else if now < 1100 { 120 } else { 60 }))
      now += 1
    }

    while now > segment.target {
      minutes += 60.0 / F64(min(asked, if now > 1100 { 360 } else if now > 620 { 180 } else { 60 }))
      now -= 1
    }

    minutes += F64(segment.hold)
  }

  expect (total_minutes(predict(drawn(choices))) - minutes).abs() < 0.001
}

test "merging changes neither a firing's length nor the area under its curve" (
  choices: List<(Few, Hundreds, Few)>,
) {
  (before, after) = (predict(drawn(choices)), predict(merge_redundant(drawn(choices), 20)))
  expect (total_minutes(before) - total_minutes(after)).abs() < 0.001
  expect (area_under(before) - area_under(after)).abs() < 0.001
}

fn area_under(legs: [Leg]) -> F64 { legs.sum(leg => F64(leg.from + leg.to) / 2.0 * leg.minutes) }

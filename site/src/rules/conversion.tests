import ./shorthand { celsius, fahrenheit, keyed, plain_kiln, ramp, rush, to }

fn needs(steps: [Step]) -> Int {
  controller = Controller { panel: :number_pad, scale: :celsius, slots: 1 }
  convert(steps, plain_kiln(), controller, none).fewest_slots
}

test "a schedule needs a segment for each protected hold, and for each other visit to the peak" {
  expect needs([to(600, hold: 30), to(1280), to(900, hold: 30)]) == 1
  expect needs([to(1280), to(1280, 10, true), to(1280), to(1100, 60, true)]) == 2
  expect needs([to(1280), to(1100, 60, true), to(1100, 60, true), to(1280)]) == 4
}

test "at the peak, flexible holds share a segment with each other, but not with a protected one" {
  expect needs([to(1280, hold: 10), to(1280, hold: 20)]) == 1
  expect needs([to(1280, 10, true), to(1280, hold: 20), to(1280, hold: 20)]) == 2
  expect needs([to(1280, hold: 5999), to(1280, hold: 1)]) == 2
}

test "a step is at the peak if the controller gives it the same degree" {
  peak = Step { target: fahrenheit(2350), pace: :full }
  expect needs([peak, to(1000), to(1287)]) == 2
  expect needs([peak, to(1000), to(1286)]) == 1
}

fn under(limit: Limit, steps: [Step]) -> Conversion {
  convert(steps, plain_kiln(), Controller { panel: :number_pad, scale: :celsius, slots: 8 }, limit)
}

test "steps are lowered before they're given rates and merged" {
  steps = [
    Step { target: celsius(1270), pace: :over(600) },
    to(1290, hold: 15),
    Step { target: celsius(1100), pace: :over(60) },
  ]
  conversion = under(celsius(1250), steps)
  expect conversion.plan().map(it => keyed(it.segments))
    == keyed([ramp(123, 1250, hold: 15), ramp(150, 1100)])
  expect conversion.peak == celsius(1250) and conversion.lowered.map(it => it.index) == [0, 1]
}

test "a step that only rounding would take above the limit is lowered too" {
  steps = [Step { target: fahrenheit(2301), pace: :full }, to(1000), to(1280)]
  expect under(fahrenheit(2301), steps).lowered.map(it => (it.from.degrees, it.to.degrees))
    == [(1261, 1260), (1280, 1260)]
  expect under(fahrenheit(2301), steps[..2]).lowered == []
}

test "each lowered step is a visit to the peak" {
  expect under(celsius(1260), [to(1270), to(1000), to(1280), to(900)]).fewest_slots == 2
}

test "a protected hold above the limit leaves no program, but one at the limit is kept" {
  steps = [to(1280), to(1261, 10, true), to(1100, 60, true)]
  refused = under(celsius(1260), steps)
  expect refused.plan() is none and refused.outcome == :too_hot([to(1261, 10, true)])
  expect under(celsius(1261), steps).plan().map(it => keyed(it.segments))
    == keyed([rush(1261, hold: 10), rush(1100, hold: 60)])
}

test "a protected hold within a degree of the limit is rounded down to it, as at any peak" {
  hold = Step { ..to(1260, 10, true), target: fahrenheit(2301) }
  conversion = under(fahrenheit(2301), [to(1280), hold])
  expect conversion.plan().map(it => keyed(it.segments)) == keyed([rush(1260, hold: 10)])
  expect conversion.lowered.map(it => it.from.degrees) == [1280, 1261]
  expect under(fahrenheit(2301), [to(1280), Step { ..hold, target: fahrenheit(2302) }]).plan()
    is none
}

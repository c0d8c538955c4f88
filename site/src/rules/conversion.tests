import ./shorthand { fahrenheit, plain_kiln, to }

fn needs(steps: [Step]) -> Int {
  controller = Controller { panel: :number_pad, scale: :celsius, slots: 1 }
  convert(steps, plain_kiln(), controller).fewest_slots
}

test "a schedule needs a segment for each protected hold, and for each other visit to the peak" {
  expect needs([to(600, hold: 30), to(1280), to(900, hold: 30)]) == 1
  expect needs([to(1280), to(1280, 10, true), to(1280), to(1100, 60, true)]) == 2
  expect needs([to(1280), to(1100, 60, true), to(1100, 60, true), to(1280)]) == 4
}

test "at the peak, flexible holds share a segment with each other, but not with a protected one" {
  expect needs([to(1280, hold: 10), to(1280, hold: 20)]) == 1
  expect needs([to(1280, 10, true), to(1280, hold: 20), to(1280, hold: 20)]) == 2
  expect needs([to(1280, hold: 5999), to(1280, hold: 1)]) == 2
}

test "a step is at the peak if the controller gives it the same degree" {
  peak = Step { target: fahrenheit(2350), pace: :full }
  expect needs([peak, to(1000), to(1287)]) == 2
  expect needs([peak, to(1000), to(1286)]) == 1
}

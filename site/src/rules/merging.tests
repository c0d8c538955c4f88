import ./shorthand { ramp, rush }

fn is_left_alone(given: [Segment]) -> Bool { merge_redundant(given, 20) == given }

test "one ramp that's written in pieces becomes one segment" {
  pieces = [ramp(150, 600), ramp(150, 900), ramp(150, 1200, hold: 10)]
  expect merge_redundant(pieces, 20) == [ramp(150, 1200, hold: 10)]
}

test "a change of rate, a hold or a turn keeps two ramps apart" {
  expect is_left_alone([ramp(100, 600), ramp(150, 900)])
  expect is_left_alone([ramp(150, 600, hold: 1), ramp(150, 900)])
  expect is_left_alone([ramp(150, 1200), ramp(150, 900), ramp(150, 1000)])
}

test "a hold joins the ramp that reached its temperature" {
  given = [ramp(80, 1100), rush(1100, hold: 90, is_protected: true)]
  expect merge_redundant(given, 20) == [ramp(80, 1100, hold: 90, is_protected: true)]
}

test "holds add up, unless one is protected or the sum can't be keyed in" {
  expect merge_redundant([rush(900, hold: 20), rush(900, hold: 25)], 20) == [rush(900, hold: 45)]
  expect is_left_alone([rush(900, hold: 20, is_protected: true), rush(900, hold: 25)])
  expect is_left_alone([rush(900, hold: 20), rush(900, hold: 25, is_protected: true)])
  expect is_left_alone([rush(900, hold: 5999), rush(900, hold: 1)])
}

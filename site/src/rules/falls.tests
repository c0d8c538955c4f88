import ./kiln { Kiln, Typical }
import ./shorthand { band, plain_kiln, ramp, rings, rush }

// Gives the window of a segment that follows a climb to `from`, and isn't the last.
fn window_after(from: Int, segment: Segment, kiln: Kiln = Typical.studio.kiln()) -> Int? {
  windows_in([rush(from), segment, rush(1300)], Ability(kiln, :celsius))[1]
}

test "the rings have five falls" {
  windows = windows_in(rings(), Ability(Typical.studio.kiln(), :celsius))
  expect windows == [none, none, none, 31, 23, none, 44, none, 22, none, 26, none, none]
}

test "a fall's rate is no slower than the kiln's own, and its window leaves out its hold" {
  expect window_after(1100, ramp(260, 1050, hold: 60)) == 12
  expect window_after(1100, ramp(259, 1050, hold: 60)) is none
  expect window_after(1100, ramp(900, 1050)) == 12
}

test "that goes for each band on the way down, and for no other" {
  expect window_after(1150, ramp(260, 1000)) == 35
  expect window_after(1151, ramp(260, 1000)) is none

  fastest_when_cool =
    Kiln.from_bands([band(900, 100, 300), band(1300, 100, 60)]) else panic("the bands differ")
  expect window_after(1000, ramp(60, 900), kiln: fastest_when_cool) == 100
  expect window_after(1000, ramp(60, 899), kiln: fastest_when_cool) is none
}

test "a window is rounded, and then has to be 10 minutes" {
  // This kiln cools by 6 degrees a minute here.
  expect window_after(1280, rush(1280 - 57), kiln: plain_kiln()) == 10
  expect window_after(1280, rush(1280 - 56), kiln: plain_kiln()) is none
  expect window_after(1100, rush(1070, hold: 60)) is none
}

test "a climb or a hold is no fall" {
  expect window_after(900, rush(1200)) is none
  expect window_after(900, rush(900, hold: 60)) is none
}

test "the last segment is a fall only if it has a hold" {
  ability = Ability(plain_kiln(), :celsius)
  expect windows_in([rush(1280), rush(1100)], ability) == [none, none]
  expect windows_in([rush(1280), rush(1100, hold: 1)], ability) == [none, 30]
}

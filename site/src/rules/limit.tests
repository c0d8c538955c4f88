import ./shorthand { celsius, fahrenheit, to }

test "a limit is whole degrees, from 600°C to 1400°C or from 1112°F to 2552°F" {
  for degrees in [600, 1400] { expect read_limit("{degrees}", :celsius) == celsius(degrees) }
  for degrees in [1112, 2552] {
    expect read_limit(" {degrees} ", :fahrenheit) == fahrenheit(degrees)
  }

  for typed in ["599", "1401", "1250.5", "hot", "-1260", "1,260", "9".repeat(30)] {
    expect read_limit(typed, :celsius) is none
  }

  for typed in ["1111", "2553"] { expect read_limit(typed, :fahrenheit) is none }
}

test "in the other scale, it counts as the hottest whole degree that isn't above it" {
  expect kept_under(fahrenheit(2304), celsius(1262)) == fahrenheit(2303)
  expect kept_under(celsius(1261), fahrenheit(2301)) == celsius(1260)
  expect kept_under(celsius(1260), fahrenheit(2300)) == celsius(1260)
}

test "only the steps above the limit are lowered, and they keep their pace and their hold" {
  steps = [to(1260), Step { ..to(1261, hold: 15), pace: :over(30) }, to(1290), to(1100, 60, true)]
  expect lower_steps(steps, celsius(1260))
    == [to(1260), Step { ..to(1260, hold: 15), pace: :over(30) }, to(1260), to(1100, 60, true)]
  expect lowerings_in(steps, celsius(1260)) == [
    Lowering { index: 1, from: celsius(1261), to: celsius(1260) },
    Lowering { index: 2, from: celsius(1290), to: celsius(1260) },
  ]

  expect lower_steps(steps, none) == steps and lowerings_in(steps, none) == []
}

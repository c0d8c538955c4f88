import ./shorthand { celsius, fahrenheit }

test "only a temperature that would round past the peak is rounded down" {
  steps = [
    Step { target: fahrenheit(2350), pace: :rate(Rate { per_hour: 270, scale: :fahrenheit }) },
    Step { target: fahrenheit(2010), pace: :over(30), hold: 95, is_protected: true },
    Step { target: celsius(1050), pace: :full },
  ]
  expect unify_scales(steps, :celsius) == [
    Step { target: celsius(1287), pace: :rate(Rate { per_hour: 150, scale: :celsius }) },
    Step { target: celsius(1099), pace: :over(30), hold: 95, is_protected: true },
    Step { target: celsius(1050), pace: :full },
  ]
}

test "the peak is the hottest step, and not the largest number" {
  steps = [
    Step { target: fahrenheit(2000), pace: :full },
    Step { target: celsius(1200), pace: :full },
  ]
  expect peak_of(steps) == celsius(1200)
}

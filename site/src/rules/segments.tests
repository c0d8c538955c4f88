import ./shorthand { celsius, keyed, ramp, rush }

test "a duration becomes a rate, measured from where the last step ended" {
  steps = [
    Step { target: celsius(620), pace: :over(240) },
    Step { target: celsius(570), pace: :over(45), hold: 20 },
  ]
  expect keyed(from_steps(steps, 20, 999)) == keyed([ramp(150, 620), ramp(67, 570, hold: 20)])
}

test "a ramp that's instant, or too fast to key in, runs at full speed" {
  steps = [
    Step { target: celsius(1019), pace: :over(60) },
    Step { target: celsius(519), pace: :over(30) },
    Step { target: celsius(600), pace: :over(0) },
  ]
  expect keyed(from_steps(steps, 20, 999)) == keyed([ramp(999, 1019), rush(519), rush(600)])
}

import ./helpers { doubted, outline, program_for, remarked }

test "the time of a slow cooling isn't a hold" {
  step = each(
    "Cool to 1000C over the next 2 hours.",
    "Allow 2 hours to cool to 1000C.",
    "Then a 2 hour ramp down to 1000C.",
  )
  notes = "150C/h to 1280C. Crash to 1100C. {step}"
  expect program_for(notes) == "150°C/h to 1280°C; full speed to 1100°C; 50°C/h to 1000°C"
  expect doubted(notes) == []
}

// X stands for a temperature, W for the one before it, and Y for a time.
type Use = ramp | hold | hold_before

table Timing | words: Str                        | use: Use {
  over       | "Go to X over Y"                  | :ramp
  next       | "Go to X over the next Y"         | :ramp
  period     | "Go to X over a period of Y"      | :ramp
  course     | "Over the course of Y, go to X"   | :ramp
  just       | "Go to X in just Y"               | :ramp
  at_least   | "Go to X over at least about Y"   | :ramp
  across     | "Go to X across Y"                | :ramp
  noun       | "Then a Y ramp to X"              | :ramp
  slow_noun  | "A Y slow cool down to X"         | :ramp
  spend      | "Spend Y cooling to X"            | :ramp
  allow      | "Allow Y to get to X"             | :ramp
  reach      | "Y to reach X"                    | :ramp
  ends       | "Y from W to X"                   | :ramp
  labeled    | "Ramp time Y, temp X"             | :ramp
  with_for   | "Go to X for Y"                   | :hold
  for_next   | "Go to X and hold for the next Y" | :hold
  for_period | "Go to X for a period of Y"       | :hold
  for_over   | "Go to X and hold for over Y"     | :hold
  just_over  | "Go to X and soak just over Y"    | :hold
  at_over    | "At X, stay for a little over Y"  | :hold
  run_on     | "Hold Y cool to X"                | :hold_before
  after      | "After Y cool to X"               | :hold_before
  soak_noun  | "Y soak to X"                     | :hold_before
}

type Degrees = Int where 700 <= it <= 1200
type Time = Int where 1 <= it <= 600

test "a time is a ramp's or a hold's, as its words say" (degrees: Degrees, minutes: Time) {
  for timing in Timing.all {
    step = timing.words.replace("X", "{degrees}C").replace("W", "1250C")
    notes = "Go fast to 1280C. Go fast to 1250C. " + step.replace("Y", "{minutes} minutes")
    wanted = match timing.use {
      :ramp => ["full to 1250°C", "{minutes} min to {degrees}°C"]
      :hold => ["full to 1250°C", "full to {degrees}°C hold {minutes}!"]
      :hold_before => ["full to 1250°C hold {minutes}!", "full to {degrees}°C"]
    }

    expect (notes, outline(notes)[1..]) == (notes, wanted[..]) and doubted(notes) == []
  }
}

test "in shorthand, a time straight after a temperature is still its hold" {
  time = each(" 10 min", " - 10 min", ", 10 mins.")
  expect outline("150C/h to 1280C{time} cool to 1100C")
    == ["150°C/h to 1280°C hold 10!", "full to 1100°C"]
}

test "a ramp can be given by its two ends" {
  notes =
    each("20-600C at 100/h, 600-1280 over 4 hours", "1 - 600C at 100/h\nRamp 2: 600 -> 1280 in 4h")
  expect outline(notes) == ["100°C/h to 600°C", "240 min to 1280°C"] and remarked(notes) == []
}

import ./helpers { doubted, program_for }

test "the time of a slow cooling isn't a hold" {
  step = each(
    "Cool to 1000C over the next 2 hours.",
    "Allow 2 hours to cool to 1000C.",
    "Then a 2 hour ramp down to 1000C.",
  )
  notes = "150C/h to 1280C. Crash to 1100C. {step}"
  expect program_for(notes) == "150°C/h to 1280°C; full speed to 1100°C; 50°C/h to 1000°C"
  expect doubted(notes) == []
}

import ./helpers { doubted, program_for }

test "a hold keeps its minutes when they're written with a fraction or an extra word" {
  (time, held): (Str, Str) = each(
    ("1-1/2 hours", "1 h 30 min"),
    ("3/4 of an hour", "45 min"),
    ("an hour and a quarter", "1 h 15 min"),
    ("2 full hours", "2 h"),
  )
  notes = "150C/h to 1280C. Drop to 1100 and hold {time}."
  expect program_for(notes) == "150°C/h to 1280°C; full speed to 1100°C, hold {held}"
  expect doubted(notes) == []
}

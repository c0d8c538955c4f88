import ./helpers { doubted, program_for }

test "a second time doesn't add to a hold" {
  (hold, other): (Str, Text) = each(
    ("2 hours (120 minutes)", "120 minutes"),
    ("2h-3h", "3h"),
    ("2 hours instead of 3 hours", "3 hours"),
  )
  notes = "150C/h to 1280C. Drop to 1100 and hold {hold}."
  expect program_for(notes) == "150°C/h to 1280°C; full speed to 1100°C, hold 2 h"
  expect doubted(notes) == [other]
}

import ./helpers { doubted, program_for }

test "how long a climb takes isn't a hold, and nor is a total" {
  aside = each("(about 8 hours)", "(this takes about 8 hours)")
  notes = "150C/hr to 1280C {aside}. Hold 15 minutes. "
    + "Cool fast to 1100C and hold 3 hours (14 hours total)."
  expect program_for(notes) == "150°C/h to 1280°C, hold 15 min; full speed to 1100°C, hold 3 h"
  expect doubted(notes) == ["8 hours", "14 hours"]
}

test "an estimate times a ramp that has no speed" {
  notes = "Fire to 1280C (about 9 hours), hold 10 min. Cool fast to 1100C and hold about 4 hours."
  expect program_for(notes) == "140°C/h to 1280°C, hold 10 min; full speed to 1100°C, hold 4 h"
  expect doubted(notes) == ["9 hours"]
  expect program_for("Fire to cone 10 (about 9 hours)") == "141°C/h to 1285°C"
}

test "an estimate doesn't slow the next step" {
  notes = "150C/hr to 1280C, which takes about 8 hours. Cool to 1100C. Hold 4 hours."
  expect program_for(notes) == "150°C/h to 1280°C; full speed to 1100°C, hold 4 h"
  expect doubted(notes) == ["8 hours"]
}

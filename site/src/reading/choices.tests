import ./helpers { doubted, program_for }

test "another choice of hold isn't a temperature" {
  (other, pots): (Text, Str) = each(("30", "large"), ("5", "small"))
  notes = "0-600C at 100C/hr. 600-1280C at 150C/hr, hold 20 min, or {other} for {pots} pots. "
    + "Cool fast to 1100C. Hold 3 hours."
  expect program_for(notes)
    == "100°C/h to 600°C; 150°C/h to 1280°C, hold 20 min; full speed to 1100°C, hold 3 h"
  expect doubted(notes) == [other]
}

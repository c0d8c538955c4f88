import ./helpers { doubted, program_for }

test "a hold goes with a temperature that's written after it" {
  hold = each(
    "Hold 3 hours around 1100C.",
    "Hold 3 hours at a temperature of 1100C.",
    "Hold for 3 hours once it reaches 1100.",
  )
  notes = "150C/h to 1280C. {hold}"
  expect program_for(notes) == "150°C/h to 1280°C; full speed to 1100°C, hold 3 h"
  expect doubted(notes) == []
}

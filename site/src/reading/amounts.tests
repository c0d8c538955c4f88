import ./helpers { doubted, program_for }

test "the size of a drop isn't a temperature to cool to" {
  notes = "150C/h to 1280C. Crash to 1100C. Drop 50 degrees to 1050 at 25/h, hold 1 hour."
  expect program_for(notes) == "150°C/h to 1280°C; full speed to 1100°C; 25°C/h to 1050°C, hold 1 h"
  expect doubted(notes) == ["50 degrees"]
}

import ./helpers { climb, doubted, program_for, schedule }

test "lowering the heat goes down" {
  words = each(
    "Lower the heat by",
    "Reduce heat",
    "Decrease the heat by",
    "Drop the heat by",
    "Cut the heat by",
  )
  notes = "{climb}{words} 100 degrees at 200C/hr, hold 3 hours."
  expect program_for(notes) == "150°C/h to 1280°C; 200°C/h to 1180°C, hold 3 h"
  expect doubted(notes) == []
}

test "after a hold, the heat can be lowered or raised" {
  expect program_for(schedule + "Lower the heat 30 degrees, hold 1 hour.")
    .ends_with("hold 3 h; full speed to 1070°C, hold 1 h")
  expect program_for(schedule + "Raise the heat by 20 degrees at 60C/hr.")
    .ends_with("hold 3 h; 60°C/h to 1120°C")
}

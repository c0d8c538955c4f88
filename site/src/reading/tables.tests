import ./helpers { outline, program_for, remarked }

test "a heading gives its columns' scale" {
  notes = """
    Segment | Rate (°F/hr) | Temp (°F) | Hold (min)
    1 | 180 | 212 | 30
    2 | 270 | 1112 | 10
    """
  expect program_for(notes) == "100°C/h to 100°C, hold 30 min; 150°C/h to 600°C, hold 10 min"
  expect remarked(notes) == []
}

test "under a heading of hours, a hold is decimal hours" {
  notes = """
    Rate (°C/hr) | Temp (°C) | Hold (hours)
    150 | 1280 | 0.25
    9999 | 1100 | 3
    9999 | 1050 | 1.5
    """
  expect program_for(notes)
    == "150°C/h to 1280°C, hold 15 min; full speed to 1100°C, hold 3 h; "
      + "full speed to 1050°C, hold 1 h 30 min"
  expect outline(notes).all(step => step.ends_with("!"))
}

test "the columns are in the heading's order" {
  notes = """
    Temp (°C) | Rate (°C/hr) | Hold (min)
    600 | 100 | 0
    1280 | 150 | 10
    1100 | 300 | 120
    """
  expect program_for(notes)
    == "100°C/h to 600°C; 150°C/h to 1280°C, hold 10 min; 300°C/h to 1100°C, hold 2 h"
}

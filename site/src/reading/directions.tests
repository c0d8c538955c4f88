import ./helpers { doubted, program_for }

test "cooling to room temperature isn't skipped if the firing goes on" {
  notes = "150C/h to 1280C. Cool to room temperature. Refire at 100C/h to 800C, hold 30 min."
  expect program_for(notes)
    == "150°C/h to 1280°C; full speed to 20°C; 100°C/h to 800°C, hold 30 min"
  expect doubted(notes) == ["room temperature"]
}

import ./helpers { doubted, program_for }

const to_peak = "150C/hr to 1280, hold 10 min. "
const peak = "150°C/h to 1280°C, hold 10 min"

test "opening the vents to cool to a temperature is a step" {
  vents = each("Open the vents to cool to 1100.", "Open the peepholes and drop to 1100.")
  notes = "{to_peak}{vents} Hold 3 hours."
  expect program_for(notes) == "{peak}; full speed to 1100°C, hold 3 h" and doubted(notes) == []
}

test "a hold is left out with its temperature" {
  notes = "{to_peak}If the crystals are small, try 1050. Hold 3 hours."
  expect program_for(notes) == peak and doubted(notes) == ["1050", "3 hours"]
}

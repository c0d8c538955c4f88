import ./helpers { doubted, outline }

test "a hold's label isn't its minutes" {
  notes =
    "150C/hr to 1280C, hold 10 min. " + "Hold #1 at 1100C for 2 hours. Hold #2 at 1050C for 1 hour."
  expect outline(notes)
    == ["150°C/h to 1280°C hold 10!", "full to 1100°C hold 120!", "full to 1050°C hold 60!"]
  expect doubted(notes) == []
}

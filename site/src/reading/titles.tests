import ./helpers { doubted, outline, program_for }

const climb = "150C/hr to 1280C, hold 10 min."

test "a title isn't a firing of its own" {
  (title, peak): (Str, Text) =
    each(("Fire to cone 10. ", "cone 10"), ("Peak temperature: 1280C\n", "1280C"))
  notes = "{title}100C/hr to 600C. {climb}"
  expect program_for(notes) == "100°C/h to 600°C; 150°C/h to 1280°C, hold 10 min"
  expect doubted(notes) == [peak]
}

expect outline("Fire to cone 10. {climb}") == ["150°C/h to 1280°C hold 10!"]

test "a first step stays if the next one cools, or is hotter" {
  expect outline("Fire to 1280C. Cool to 1100C, hold 2 hours. Reheat to 1260C.")
    == ["full to 1280°C", "full to 1100°C hold 120!", "full to 1260°C"]
  expect outline("Fire to 1260C, then 60C/hr to 1280C.") == ["full to 1260°C", "60°C/h to 1280°C"]
}

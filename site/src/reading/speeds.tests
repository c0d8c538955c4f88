import ./helpers { doubted, outline }

test "a speed that's left over at a sentence's end doesn't go to the next step" {
  (rest, speed): (Str, Text) = each((", in 8 hours", "8 hours"), (", or 50C/h if thick", "50C/h"))
  notes = "150C/h to 1280C{rest}. Cool to 1100C."
  expect outline(notes) == ["150°C/h to 1280°C", "full to 1100°C"] and doubted(notes) == [speed]
}

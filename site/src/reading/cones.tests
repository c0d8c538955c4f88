import ./helpers { outline, remarked }

test "each cone from 022 to 12 is hotter than the last, by less than 100°F" {
  names = List.filled_by(22, i => "0{22 - i}") + List.filled_by(12, i => "{i + 1}")
  degrees = names.map(name => cone_fahrenheit(name) else panic("cone {name} is missing"))
  for i in 1..degrees.size { expect 0 < degrees[i] - degrees[i - 1] < 100 }
}

test "a cone keeps its leading zero and its own scale, in prose and in a row" {
  (name, degrees) = each(("06", 1828), ("04", 1945), ("6", 2232), ("9", 2300), ("10", 2345))
  notes = each("60C/h to cone {name}, hold 5 min", "Rate | Temp (C) | Hold\n60 | ^{name} | 0:05")
  expect outline(notes) == ["60°C/h to {degrees}°F hold 5!"]
  expect remarked(notes).map(it => it.0) == [:cone]
}

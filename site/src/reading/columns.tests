import ./helpers { doubted, outline, program_for, remarked }

test "a table of From and To gives ramps, and no holds" {
  timed = "From (°C) | To (°C) | Time (h)\n20 | 600 | 6\n600 | 1280 | 4\n1280 | 1100 | 1"
  expect program_for(timed) == "97°C/h to 600°C; 170°C/h to 1280°C; 180°C/h to 1100°C"
  rated = "From (°C) | To (°C) | Rate (°C/h)\n20 | 600 | 100\n600 | 1280 | 150"
  expect program_for(rated) == "100°C/h to 600°C; 150°C/h to 1280°C"
  expect doubted(timed) == [] and doubted(rated) == []
}

test "Time is the ramp's beside a hold, and the hold beside a rate" {
  ramps = "Time (min) | Temp (°C) | Hold (min)\n360 | 600 | 0\n240 | 1280 | 10"
  expect program_for(ramps) == "97°C/h to 600°C; 170°C/h to 1280°C, hold 10 min"
  held = "Rate (°C/h) | Temp (°C) | Time (min)\n150 | 1280 | 10"
  expect program_for(held) == "150°C/h to 1280°C, hold 10 min"
  expect doubted(ramps) == [] and doubted(held) == []
}

test "a Duration beside a rate is left out and marked" {
  notes = "Step | Temp (°C) | Rate (°C/h) | Duration\n1 | 600 | 100 | 5:48\n2 | 1280 | 150 | 4:32"
  expect program_for(notes) == "100°C/h to 600°C; 150°C/h to 1280°C"
  expect doubted(notes) == ["5:48", "4:32"]
}

test "a row's number is no rate" {
  notes = "Seg | Temp (°C) | Hold (min)\n1 | 600 | 0\n2 | 1280 | 10"
  expect outline(notes) == ["full to 600°C", "full to 1280°C hold 10!"]
  expect remarked(notes) == [(:vague_speed, "600"), (:vague_speed, "1280")]
}

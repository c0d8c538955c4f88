import ./helpers { doubted, outline, schedule }

test "a remark that reheats to the peak is kept, and marked" {
  (remark, target): (Str, Text) = each(
    ("Last time I went to 1300C at 200C/hr and the glaze ran off.", "1300C"),
    ("Peak temperature: 1280C.", "1280C"),
    ("No need to go fast to 1300C.", "1300C"),
    ("Do not, under any circumstances, go fast to 1300C.", "1300C"),
  )
  expect outline(schedule + remark).size == 3 and doubted(schedule + remark) == [target]
}

test "so is a schedule that's written out twice" {
  expect outline(schedule + schedule).size == 4 and doubted(schedule + schedule) == ["1280C"]
}

test "a return starts more than 50°F below the peak, and ends within 50°F of it" {
  start = "270F/hr to 2300F. Cool fast to "
  expect doubted(start + "2000F, hold 3 hours. Reheat at 200F/hr to 2250F.") == ["2250F"]
  expect doubted(start + "2000F, hold 3 hours. Reheat at 200F/hr to 2249F.") == []
  expect doubted(start + "2250F. Reheat at 200F/hr to 2300F.") == []
}

test "a remark that adds a hold is kept, and marked" {
  notes = schedule + "A 5 hour hold gives bigger crystals."
  expect outline(notes)[1..] == ["full to 1100°C hold 180!", "full to 1100°C hold 300!"]
  expect doubted(notes) == ["5 hour"]
  soaks = "150C/hr to 1280C, hold 10 min. The 10 minute soak melts the seeds. "
  expect doubted(soaks + "Cool fast to 1100C, hold 3 hours.") == ["10 minute"]
}

expect doubted(schedule + "Dip fast to 1000C. Reheat fast to 1100C, hold 1 hour.") == []

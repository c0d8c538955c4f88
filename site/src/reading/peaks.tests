import ./helpers { doubted, program_for }

test "a temperature that's only mentioned doesn't raise the peak" {
  (rest, mention): (Str, Text) = each(
    (", no higher than 1290C, hold 10 min.", "1290C"),
    (", hold 10 min. You shouldn't go to 1320C.", "1320C"),
    (", hold 10 min to reach cone 10.", "cone 10"),
  )
  notes = "150C/h to 1240C{rest}"
  expect program_for(notes) == "150°C/h to 1240°C, hold 10 min" and doubted(notes) == [mention]
}

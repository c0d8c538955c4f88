import ./helpers { outline, remarked }

test "one schedule reads the same however it's worded" {
  notes = each(
    "Fire at 150°C/hr to 1280 and hold 10 minutes. Crash cool to 1100, then soak for 2 hours.",
    "150C/h > to 1280 hold 10 9999 to 1100 hold 2:00",
    "Heat to 1280C, at 150 degrees an hour. Hold ten minutes. AFAP to 1100 for two hours.",
    "Rate Temp Hold\n1. 150 1280C 0:10\n2. FULL 1100 2:00",
    "Rate: 150\nTemp: 1280C\nHold: 10 min\n\nRate: 9999\nTemp: 1100\nHold: 120 min",
    "→ 1280°C @ 150, 10 minute hold; drop 180 degrees, 2h soak",
    "From room temperature climb 150C per hour to\n1280, hold for\n10 min. Hold 2 hours at 1100.\nCool naturally to room temperature.",
  )
  expect outline(notes) == ["150°C/h to 1280°C hold 10!", "full to 1100°C hold 120!"]
  expect read_notes(notes).remarks.all(it => it.reason.severity == :guess)
}

test "holds are protected from the peak on, unless a tag says otherwise" {
  notes = "Hold 1h at 90C. Fire to 1280. Hold 2 hours at 1100."
  expect outline(notes) == ["full to 90°C hold 60", "full to 1280°C", "full to 1100°C hold 120!"]
  [some(first), none, some(last)] =
    read_notes(notes).noted.map(it => it.tag) else panic("two steps have holds")
  swapped = with_protection(with_protection(notes, last, false), first, true)
  expect swapped == "Hold 1h [protected] at 90C. Fire to 1280. Hold 2 hours [flexible] at 1100."
  expect outline(swapped) == ["full to 90°C hold 60!", "full to 1280°C", "full to 1100°C hold 120"]
}

test "a tag that isn't on a hold's time is pointed to, since it locks nothing" {
  step = each(
    "Hold 1 hour at 600C [protected]",
    "To 600C (1112F) [protected], hold 1 hour",
    "100C/h [protected] to 600C, hold 1 hour",
    "To 600C, [protected] hold 1 hour",
    "To 600C, hold 1 hour if damp [protected]",
    "100 | 600C [protected] | 60",
  )
  notes = "{step}\n100C/h to 1280"
  expect remarked(notes).filter(it => it.0 == :stray_tag) == [(:stray_tag, "[protected]")]
  expect read_notes(notes).steps().map(it => (Int(it.hold), it.is_protected))
    == [(60, false), (0, false)]
}

test "a mistake makes the notes unusable" {
  (notes, reason, text): (Str, Reason, Text) = each(
    ("100C/h to 900. 100/h to 2345", :impossible_temperature, "2345"),
    ("0C/h to 900", :impossible_rate, "0C/h"),
    ("100C/h to 900, hold 100 hours", :too_long, "100 hours"),
  )
  expect remarked(notes) == [(reason, text)] and not read_notes(notes).is_usable()
}

expect read_notes("9C/h to 900. ".repeat(60)).is_usable()
expect remarked("9C/h to 900. ".repeat(61)) == [(:too_many_steps, "900")]

test "whatever is left out is pointed to" {
  start = "100C/h to 1200. "
  expect remarked(start + "Go back up and hold 20 min.") == [(:no_temperature, "20 min")]
  expect remarked(start + "Cool at 50/h.") == [(:no_temperature, "50/h")]
  expect remarked(start + "Soak overnight.") == [(:no_hold_time, "Soak")]
  expect remarked(start + "Repeat 3 times.") == [(:repeat, "Repeat"), (:unread, "3")]
  expect remarked(start + "Cool slowly to 900.") == [(:vague_speed, "900")]
}

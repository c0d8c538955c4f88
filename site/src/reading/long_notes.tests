// The notes are read again at each key press. A test has a limit on its steps, which these would
// exceed if each word were compared with all the others in its sentence.
import ./notes { read_notes }

test "one very long sentence is read in time" {
  words = each(
    "hold",
    "off",
    "open",
    "the",
    "lower 50",
    "hold cone 6",
    "Celsius °F",
    "1:30 off",
    "50 1100 1:30",
    "2h to",
    "about 2h",
    "takes 1:30",
    "open vents cool",
    "2h when",
    "2h-3h",
    "2h cool",
    "hours",
    "max 1300",
    "90/h, temp",
    "hold 2h total",
    "total 2h of",
    "2h, 5 min then",
    "2h and 5 min at 900",
    "#1",
    "heat by 50",
    "2h on the way down at",
    "2h and a third,\nand",
  )
  reading = read_notes("to 1200C hold 5, " + "{words} ".repeat(40_000))
  expect reading.steps()[0].target.degrees == 1200 and reading.steps()[0].hold == 5
}

test "so is a long line with no numbers, and so are many steps with estimates" {
  words = each("hold", "x temp", "To 900C (about 2 hours). Drop to 800.")
  reading = read_notes("to 1200C hold 5.\n" + "{words} ".repeat(15_000))
  expect reading.steps()[0].target.degrees == 1200 and reading.steps()[0].hold == 5
}

test "so is a table that's very wide, or has many rows that don't fit, or many lines of units" {
  wide = "Temp | Hold" + " | Time".repeat(5_000) + "\n1200C | 5" + " | 1".repeat(5_000)
  long = "Temp | Hold | Time\n1200C | 5 |\n" + "900C | 5 min | 2 h | slow\n".repeat(5_000)
  tall = "Temp | Hold | Time\n" + "°C | min | h\n".repeat(5_000) + "1200 | 5 |"
  reading = read_notes(each(wide, long, tall))
  expect reading.steps().size == 1 and reading.steps()[0].hold == 5
}

test "so are notes with as many titles as there can be" {
  reading =
    read_notes("Fire to 1200C. ".repeat(119) + "Hold 5 min. " + "Look, wait. ".repeat(5_000))
  expect reading.steps().size == 1 and reading.steps()[0].hold == 5
}

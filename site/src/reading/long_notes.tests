// The notes are read again at each key press. A test has a limit on its steps, which these would
// exceed if each word were compared with all the others in its sentence.
import ./notes { read_notes }

test "one very long sentence is read in time" {
  words = each(
    "hold",
    "off",
    "open",
    "the",
    "lower 50",
    "hold cone 6",
    "Celsius °F",
    "1:30 off",
    "50 1100 1:30",
    "2h to",
    "open vents cool",
  )
  reading = read_notes("to 1200C hold 5, " + "{words} ".repeat(40_000))
  expect reading.steps[0].target.degrees == 1200 and reading.steps[0].hold == 5
}

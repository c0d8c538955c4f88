import ./helpers { doubted, outline, program_for, remarked }
import ./notes { read_notes }

test "a temperature that's only mentioned doesn't raise the peak" {
  (rest, mention): (Str, Text) = each(
    (", no higher than 1290C, hold 10 min.", "1290C"),
    (", hold 10 min. You shouldn't go to 1320C.", "1320C"),
    (", hold 10 min to reach cone 10.", "cone 10"),
  )
  notes = "150C/h to 1240C{rest}"
  expect program_for(notes) == "150°C/h to 1240°C, hold 10 min" and doubted(notes) == [mention]
}

// X stands for the peak, and Z for a hotter temperature.
table Mention | words: Str {
  higher      | "to X, no higher than Z, hold 10 min"
  instead     | "to X instead of Z, hold 10 min"
  rather      | "to X rather than Z, hold 10 min"
  most        | "to X (max Z), hold 10 min"
  limit       | "to X, with a limit of Z, and hold 10 min"
  exceeding   | "to X without exceeding Z, hold 10 min"
  never       | "to X, hold 10 min. Never go to Z"
  should      | "to X, hold 10 min. You shouldn't go to Z"
  must        | "to X, hold 10 min. It mustn’t reach Z"
  can         | "to X, hold 10 min. I can't fire to Z"
  cannot      | "to X, hold 10 min. You cannot fire to Z"
  range       | "to X-Z, hold 10 min"
  spaced      | "to X - Z, hold 10 min"
  held_range  | "to X, hold 10 min at X to Z"
}

type Peak = Int where 1100 <= it <= 1300
type Excess = Int where 1 <= it <= 100

// Gives the hottest temperature, and where the hold is.
fn peak_and_hold(notes: Str) -> (Int?, Int?) {
  steps = read_notes(notes).steps()
  held = steps.first_where(it => it.hold == 10)?.target.to(:celsius).degrees
  (steps.map(it => it.target.to(:celsius).degrees).max(), held)
}

test "the peak is the one that was asked for, and a hotter mention is pointed to" (
  peak: Peak,
  excess: Excess,
) {
  for mention in Mention.all {
    hotter = "{peak + excess}C"
    notes = "150C/h " + mention.words.replace("X", "{peak}C").replace("Z", hotter)
    expect (notes, peak_and_hold(notes)) == (notes, (some(peak), some(peak)))
    expect (notes, doubted(notes)) == (notes, [hotter])
  }
}

test "a cone that says what the heat and the hold add up to isn't a hotter step" {
  step = each(
    "to 1200C, hold 10 min to reach cone 6",
    "to 1200C and soak 10 min until cone 6 bends",
    "to 1200C for 10 min to get to cone 6",
    "to 1200C to reach cone 6, hold 10 min",
    "to 1200C at cone 6, hold 10 min",
    "to cone 6 or 1200C, hold 10 min",
    "to cone 6 / 1200C, hold 10 min",
    "to cone 6, 1200C, hold 10 min",
  )
  expect outline("150C/h {step}") == ["150°C/h to 1200°C hold 10!"]
}

test "a count of something else isn't a rise" (excess: Excess) {
  for words in [
    "Fire # pieces",
    "Go up #% in zinc",
    "Increase the rate by #",
    "Raise the hold by #",
  ] {
    notes = "150C/h to 1240C, hold 10 min. " + words.replace("#", "{excess}")
    expect (notes, peak_and_hold(notes)) == (notes, (some(1240), some(1240)))
    expect doubted(notes).has("{excess}")
  }
}

test "a hotter step that is asked for is still a step" {
  rest = each(
    "to a maximum of 1222C",
    "to no higher than 1222C",
    "max temp 1222C",
    "hold 5 min, then up to cone 6",
    "hold 5 min to cone 6 at 60C/h",
    "up 22 more",
    "raise 22 as fast as it goes",
  )
  expect peak_and_hold("150C/h to 1200C, {rest}").0 == 1222
}

expect outline("150C/h to 1260-80C") == ["150°C/h to 1260°C"]

test "chat doesn't quietly become a hotter peak" {
  expect remarked("100C/h to 1280. My kiln goes to 1320.") == [(:unread, "1320")]
  expect remarked("100C/h to 1280. Some fire to 1320.") == [(:vague_speed, "1320")]
}

import ./helpers { climb, doubted, doubted_wording, holds_in, program_for, to_growth }
import ./notes { read_notes, with_protection }

test "a hold keeps its minutes when they're written with a fraction or an extra word" {
  (time, held): (Str, Str) = each(
    ("1-1/2 hours", "1 h 30 min"),
    ("3/4 of an hour", "45 min"),
    ("an hour and a quarter", "1 h 15 min"),
    ("2 full hours", "2 h"),
  )
  notes = "150C/h to 1280C. Drop to 1100 and hold {time}."
  expect program_for(notes) == "150°C/h to 1280°C; full speed to 1100°C, hold {held}"
  expect doubted(notes) == []
}

// W stands for the whole hours, and M for the minutes. `part` is what's added to the hours.
table Spelling   | words: Str                  | part: Int | is_read: Bool {
  plain          | "W hours"                   | 0         | true
  full           | "W full hours"              | 0         | true
  additional     | "W additional hours"        | 0         | true
  plus           | "W+ hours"                  | 0         | true
  half           | "W 1/2 hours"               | 30        | true
  dashed         | "W-1/2 hours"               | 30        | true
  and_sign       | "W and ½ hours"             | 30        | true
  and_quarter    | "W and a quarter hours"     | 15        | true
  three_quarters | "W and three quarter hours" | 45        | true
  quarter_after  | "W hours and a quarter"     | 15        | true
  fraction_after | "W hours and 3/4"           | 45        | false
  decimal        | "W.25 hours"                | 15        | true
  decimal_comma  | "W,75 h"                    | 45        | true
  with_minutes   | "W hours and 20 minutes"    | 20        | true
  minutes        | "M minutes"                 | 20        | true
  comma          | "W hours, 20 minutes"       | 20        | true
  third          | "W⅓ hours"                  | 20        | false
  hedged         | "W or so hours"             | 0         | false
  bracketed      | "W (hours)"                 | 0         | false
  unknown_word   | "W undisturbed hours"       | 0         | false
  stopwatch      | "M:00 min"                  | 0         | false
  weeks          | "W weeks"                   | 0         | false
}

// Gives the minutes that the kiln is held for after the peak, unless the card warns of something.
fn minutes_unless_doubted(hold: Str) -> Int? {
  notes = "150C/h to 1280C. Drop to 1100C and hold {hold}. Cool to 900C."
  reading = read_notes(notes)
  if not reading.is_usable() or doubted(notes) != [] { return none }
  reading.steps().sum(it => if it.target.degrees == 1100 { Int(it.hold) } else { -Int(it.hold) })
}

type Hours = Int where 1 <= it <= 9

test "however a hold is spelled, it has its exact minutes or else it's pointed to" (hours: Hours) {
  lead = each("", "for ")
  for spelling in Spelling.all {
    minutes = hours * 60 + spelling.part
    hold = lead + spelling.words.replace("W", "{hours}").replace("M", "{minutes}")
    wanted = if spelling.is_read { some(minutes) } else { none }
    expect (hold, minutes_unless_doubted(hold)) == (hold, wanted)
  }
}

test "so has one that's all in words" {
  (hold, wanted): (Str, Int?) = each(
    ("half of an hour", 30),
    ("a quarter hour", 15),
    ("1/4 an hour", 15),
    ("an hour and 15 minutes", 75),
    ("another hour and a half", 90),
    ("one and a quarter hours", 75),
    ("one hundred twenty minutes", none),
    ("a hundred and twenty-five minutes", none),
  )
  expect minutes_unless_doubted(hold) == wanted
}

type Growth = Int where 601 <= it <= 1270

test "a temperature after \"hold\" isn't taken for its minutes without a warning" (
  degrees: Growth,
) {
  start = "150C/h to 1280C. Hold {degrees}"
  for time in [" 2 hours", ", 2 hours", " - 2 hours", " (2 hours)", ": 2 hours", " about 2 hours"] {
    expect program_for(start + time) == "150°C/h to 1280°C; full speed to {degrees}°C, hold 2 h"
  }

  expect doubted_wording(start) == ["{degrees}"]
}

test "a time with no number that can be read is pointed to" {
  (words, unit): (Str, Text) = each(
    ("for a few", "hours"),
    ("for one hundred twenty", "minutes"),
    ("over several", "hours"),
    ("and rest umpteen", "minutes"),
  )
  expect doubted("150C/h to 1280C. Drop to 1100C {words} {unit}.") == [unit]
}

test "a fraction on a line of its own isn't passed over as a list's number" {
  number: Text = each("1/2", "1.5")
  expect doubted("150C/h to 1280C\n{number}") == [number]
}

expect doubted("150C/h to 1280C. 1/2 1/2") == ["1/2", "1/2"]

test "\"hold 1.5\" is an hour and a half" {
  notes = "150C/hr to 1280C, hold 10 min. Cool fast to 1100C, hold 1.5. "
    + "Cool fast to 1050C, hold 0.5. Cool fast to 1000C, hold 1.30."
  expect read_notes(notes).steps().map(it => Int(it.hold)) == [10, 90, 30, 90]
  expect doubted(notes) == ["1.5", "0.5"]
  expect program_for("Rate | Temp (C) | Hold (min)\n150 | 1280 | 1.5")
    == "150°C/h to 1280°C, hold 2 min"
}

// Y stands for a bare number. A tenth is worth `tenth` seconds there.
table Setting | words: Str                                    | tenth: Int | is_settled: Bool {
  prose       | "Go fast to 900C, hold Y."                    | 360        | false
  placed      | "Soak for Y at 900C."                         | 360        | false
  row         | "9999 900C Y"                                 | 360        | false
  no_unit     | "Rate | Temp (C) | Hold\n99 | 900 | Y"        | 360        | false
  clock       | "Rate | Temp (C) | Hold (h:mm)\n99 | 900 | Y" | 360        | false
  hours       | "Rate | Temp (C) | Hold (h)\n99 | 900 | Y"    | 360        | true
  minutes     | "Rate | Temp (C) | Hold (min)\n99 | 900 | Y"  | 6          | true
  stated      | "Holds are in minutes. 99C/h to 900, hold Y"  | 6          | true
}

type Tenths = Int where 0 <= it <= 120

test "a bare hold in tenths is hours and is marked, unless the notes give its unit" (
  tenths: Tenths,
) {
  (whole, part) = (tenths / 10, tenths % 10)
  var numbers: List<Text> = ["{whole}.{part}"]
  if whole < 10 { numbers.push("{whole},{part}") }
  if whole == 0 { numbers.push(".{part}") }
  for setting in Setting.all {
    for number in numbers {
      notes = "150C/h to 1280C.\n" + setting.words.replace("Y", number)
      minutes = read_notes(notes).steps().map(it => Int(it.hold))
      expect (notes, minutes[..]) == (notes, [0, (tenths * setting.tenth + 30) / 60][..])
      expect doubted(notes) == if setting.is_settled or tenths == 0 { [] } else { [number] }
    }
  }
}

expect program_for("Ramp time | Temp (C) | Hold\n90.5 | 111 | 0") == "60°C/h to 111°C"

fn unlocked(notes: Str, step: Int) -> Text {
  with_protection(notes, read_notes(notes).noted[step].tag else panic("the step has a hold"), false)
}

test "a comma doesn't cost a hold its minutes" {
  notes = to_growth + "Hold 2 hours, 30 minutes."
  for it in [notes, unlocked(notes, 1)] {
    expect holds_in(it) == [(1280, 10), (1100, 150)] and doubted(it) == []
  }

  choice = to_growth + "Hold 1 hour, 30 minutes for small pots."
  expect holds_in(choice) == [(1280, 10), (1100, 60)] and doubted(choice) == ["30 minutes"]
}

// Y stands for the hours and the minutes.
const leads: List<Text> = [
  "Hold Y",
  "Soak for about Y",
  "Hold for a total of Y",
  "Hold at 1100C for Y",
  "\n9999 | 1100 | Y",
]

table Ending | words: Str                  | adds_up: Bool {
  nothing    | ""                          | true
  stop       | ". Cool to 900C."           | true
  lowercase  | ". cool to 900C."           | true
  semicolon  | "; cool to 900C."           | true
  line       | "\nCool to 900C."           | true
  wrapped    | "\nFor a matt finish, cool" | true
  then       | " then cool to 900C."       | true
  comma_then | ", then cool to 900C."      | true
  purpose    | " for small pots."          | false
  clipped    | ". for small pots."         | false
  condition  | " if they're small."        | false
  comma      | ", if they're small."       | false
}

type Rest = Int where 1 <= it <= 90

test "minutes after hours and a comma add up just if they end the hold, locked or not" (
  hours: Hours,
  rest: Rest,
) {
  for lead in leads {
    for ending in Ending.all {
      notes = to_growth + lead.replace("Y", "{hours} hours, {rest} mins") + ending.words
      adds_up = ending.adds_up and rest < 60
      wanted = [(1280, 10), (1100, hours * 60 + if adds_up { rest } else { 0 })]
      step = read_notes(notes).steps().find_last_where(it => it.hold > 0) else panic("one is held")
      for it in [notes, unlocked(notes, step)] {
        expect (it, holds_in(it).filter(held => held.1 > 0)[..]) == (it, wanted[..])
        expect (it, doubted(it).has("{rest} mins")) == (it, not adds_up)
      }
    }
  }
}

test "minutes after a ramp's hours or an estimate's are still the hold" {
  notes = each(
    "Go to 900C over 2 hours, 30 minutes.",
    "Go to 900C, which takes 2 hours, 30 minutes.",
    "Temp (C), Ramp time, Hold\n900, 2 hours, 30 minutes",
  )
  expect holds_in(notes) == [(900, 30)]
}

const to_hold = climb + "Cool fast to 1100C, hold "

test "a hold in words has its exact minutes, locked or not" {
  (time, minutes): (Str, Int) = each(
    ("two-and-a-half hours", 150),
    ("one and one half hours", 90),
    ("three-quarters of an hour", 45),
    ("a third of an hour", 20),
    ("two hours thirty", 150),
    ("2 hours and fourteen minutes", 134),
    ("an hour and a half", 90),
    ("an hour\nand a half", 90),
    ("2 hours. Thirty pots fit", 120),
  )
  notes = to_hold + time + each("", ".")
  for it in [notes, unlocked(notes, 1)] {
    expect holds_in(it) == [(1280, 0), (1100, minutes)] and doubted(it) == []
  }
}

test "a bare hold with a fraction, or a range that ends in one, is hours and is marked" {
  (time, minutes): (Text, Int) = each(("1½", 90), ("1-1.5", 60))
  expect holds_in(to_hold + time)[1] == (1100, minutes) and doubted(to_hold + time) == [time]
}

const number_words: List<Text> = [
  "one", "two", "three", "four", "five", "six", "seven", "eight", "nine", "ten", "eleven", "twelve",
  "thirteen", "fourteen", "fifteen", "sixteen", "seventeen", "eighteen", "nineteen",
]

fn in_words(number: Int) -> Text {
  if number < 20 { return number_words[number - 1] }
  tens = ["twenty", "thirty", "forty", "fifty"][number / 10 - 2]
  if number % 10 == 0 { tens } else { "{tens} {in_words(number % 10)}" }
}

table Fraction | words: Str       | minutes: Int {
  half         | "a half"         | 30
  one_half     | "one half"       | 30
  bare_half    | "half"           | 30
  third        | "a third"        | 20
  thirds       | "two thirds"     | 40
  quarter      | "one quarter"    | 15
  quarters     | "three quarters" | 45
  fourths      | "three fourths"  | 45
  fifths       | "two fifths"     | 24
  sixth        | "a sixth"        | 10
  sign         | "⅔"              | 40
}

// W stands for the hours, F for a fraction and M for some minutes.
const shapes: List<Text> = [
  "W and F hours", "W hours and F", "W hours, and F", "W hours plus F", "F of an hour",
  "W hours and F of an hour", "W and F of an hour", "W hours M", "W hours and M", "W hours, M",
  "W hours and M minutes", "W hours M minutes", "M minutes",
]

type Parting = spaces | hyphens | line_break(u8)
type Remainder = Int where 1 <= it <= 59

fn Parting.applied_to(self, time: Str) -> Text {
  words = time.words().list()
  match self {
    :spaces => time
    :hyphens => words.join("-")
    :line_break(pick) => {
      at = 1 + Int(pick) % (words.size - 1)
      "{words[..at].join(" ")}\n{words[at..].join(" ")}"
    }
  }
}

test "a time in words has its exact minutes or else is marked, however it's put together" (
  hours: Hours,
  is_spelled: Bool,
  fraction: Fraction,
  rest: Remainder,
  parting: Parting,
) {
  for shape in shapes {
    minutes = Int(shape.has('W')) * hours * 60
      + Int(shape.has('F')) * fraction.minutes
      + Int(shape.has('M')) * rest
    time = shape
      .replace("W", if is_spelled { in_words(hours) } else { "{hours}" })
      .replace("F", fraction.words)
      .replace("M", in_words(rest))
    found = minutes_unless_doubted(parting.applied_to(time))
    expect (parting.applied_to(time), found else minutes) == (parting.applied_to(time), minutes)
  }
}

test "any whole number of minutes can be spelled out" (rest: Remainder) {
  expect minutes_unless_doubted("{in_words(rest)} minutes") == rest
  expect minutes_unless_doubted("two hours and {in_words(rest)} minutes") == 120 + rest
}

test "a bare hold with a part of an hour is read as the same in tenths is" (hours: Hours) {
  for setting in Setting.all {
    for (number, tenths) in [
      ("{hours}½", hours * 10 + 5),
      ("{hours} 1/2", hours * 10 + 5),
      ("{hours} and a half", hours * 10 + 5),
      ("½", 5),
      ("{hours}-{hours}.5", hours * 10),
      ("{hours}-{hours}½", hours * 10),
    ] {
      notes = "150C/h to 1280C.\n" + setting.words.replace("Y", number)
      expect (notes, holds_in(notes).last())
        == (notes, some((900, (tenths * setting.tenth + 30) / 60)))
      expect (notes, doubted(notes).has(number)) == (notes, not setting.is_settled)
    }
  }
}

test "a time is marked if a number beside it wasn't counted, locked or not" {
  (words, time): (Str, Text) = each(
    ("an hour and half", "an hour"),
    ("2 hours thirty for big pots", "2 hours"),
    ("2 hours and a third ring grows", "2 hours"),
    ("2 hours (and a half)", "2 hours"),
    ("one point five hours", "five hours"),
    ("point five hours", "five hours"),
    ("two 30 minute soaks", "30 minute"),
    ("1⅓", "1"),
  )
  for it in [to_hold + words, unlocked(to_hold + words, 1)] { expect doubted(it) == [time] }
}

expect doubted("150C/h to 1280C. Cool to 1000C over an hour and half.") == ["an hour"]

test "a number that's about something else leaves a time alone" {
  notes = each(
    to_hold + "2 hours\nThirty pots fit.",
    to_hold + "2 hours\nthirty pots fit.",
    to_hold + "2 hours. thirty pots fit.",
    to_hold + "2 hours, then one more look.",
    "150C/h to 1280C. Cool to 1100C for the third 2 hour hold.",
    "Ring | Rate | Temp (C) | Hold\none | 150 | 1280 | 0\nHold\tRate\tTemp\tRing\n2 h\tfull\t1100\ttwo",
  )
  expect holds_in(notes) == [(1280, 0), (1100, 120)] and doubted(notes) == []
}

expect holds_in("150C/h to 1280C. Cool to 1100 and three-quarters of an hour there.")[1]
  == (1100, 45)

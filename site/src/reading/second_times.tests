import ./helpers { doubted, holds_in, program_for, remarked }
import ./notes { read_notes }

test "a second time doesn't add to a hold" {
  (hold, other): (Str, Text) = each(
    ("2 hours (120 minutes)", "120 minutes"),
    ("2h-3h", "3h"),
    ("2 hours instead of 3 hours", "3 hours"),
  )
  notes = "150C/h to 1280C. Drop to 1100 and hold {hold}."
  expect program_for(notes) == "150°C/h to 1280°C; full speed to 1100°C, hold 2 h"
  expect doubted(notes) == [other]
}

// X stands for a temperature, Y for the hold, and # for the words with another time.
table Holding | words: Str {
  after       | "Go fast to X and hold Y#"
  with_for    | "Go fast to X for Y#"
  plain       | "Go fast to X, Y#"
  placed      | "Hold Y at X#"
  alone       | "Go fast to X. Hold Y#"
}

// Z stands for the other time, in minutes or as on a clock.
table Other | words: Str            | is_clock: Bool {
  restated  | " (Z)"                | false
  equal     | " = Z"                | false
  dashed    | " - Z"                | false
  range     | " to Z"               | false
  instead   | " instead of Z"       | false
  rather    | " rather than Z"      | false
  former    | " (was Z)"            | false
  limit     | ", no more than Z"    | false
  tolerance | " +/- Z"              | false
  large     | " (Z for large pots)" | false
  checking  | ", checking every Z"  | false
  as_clock  | " (Z)"                | true
  until     | ", until Z pm"        | true
}

type Degrees = Int where 700 <= it <= 1300
type Time = Int where 1 <= it <= 300
type Stages = List<(Holding, Degrees, Time, Other, Time)> where it.size <= 4

test "a hold lasts for its own time, and any other time beside it is pointed to" (stages: Stages) {
  var notes = "", wanted = List<(Int, Int)>(), others = List<Text>()
  for (holding, degrees, minutes, other, number) in stages {
    time = if other.is_clock { "{number / 60}:{(number % 60).zero_pad(2)}" } else { "{number} min" }
    notes += holding.words
      .replace("X", "{degrees}C")
      .replace("Y", "{minutes} minutes")
      .replace("#", other.words.replace("Z", time))
    notes += ".\n"
    wanted.push((degrees, minutes))
    others.push(time)
  }

  steps = holds_in(notes)
  expect (notes, steps) == (notes, wanted)
  expect others.all(it => doubted(notes).has(it))
}

test "a time of day, or how often to look, isn't a hold even if it comes first" {
  (words, time): (Str, Text) = each(
    (" by 6:30", "6:30"),
    (", reached at 18:30", "18:30"),
    (" (6:30 pm)", "6:30"),
    (", checking every 30 min", "30 min"),
  )
  notes = "150C/h to 1280C. Drop to 1100{words}, hold 2 hours."
  expect program_for(notes) == "150°C/h to 1280°C; full speed to 1100°C, hold 2 h"
  expect doubted(notes) == [time]
}

test "a second hold is kept if it's called one" {
  second = each(". Hold 1 hour", ". hold 1 hour", " hold 1 hour", ", then soak 1h")
  notes = "150C/h to 1280C. Drop to 1100 and hold 2 hours{second}"
  expect read_notes(notes).steps().map(it => Int(it.hold)) == [0, 120, 60]
  expect remarked(notes).map(it => it.0).filter(it => it.severity == :doubt) == [:doubled_hold]
}

test "nor does a second time part a hold from a temperature that follows" {
  other = each("-3h", " to 3h", " (3h)", " = 3h", " instead of 3h", " rather than 3h")
  notes = "150C/h to 1280C. Hold 2h{other} {each("at", "around")} 1100C."
  expect program_for(notes) == "150°C/h to 1280°C; full speed to 1100°C, hold 2 h"
  expect doubted(notes) == ["3h"]
}

test "a hold that follows a ramp's time isn't a second time" {
  notes = "To 600C in 4 hours" + each(" (10 min)", " - 10 min", ", 10 min")
  expect program_for(notes) == "145°C/h to 600°C, hold 10 min" and doubted(notes) == []
}

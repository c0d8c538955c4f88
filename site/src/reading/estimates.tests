import ../rules/scales { Rate }
import ../rules/steps { Pace }
import ./helpers { doubted, program_for }
import ./notes { read_notes }

test "how long a climb takes isn't a hold, and nor is a total" {
  aside = each("(about 8 hours)", "(this takes about 8 hours)")
  notes = "150C/hr to 1280C {aside}. Hold 15 minutes. "
    + "Cool fast to 1100C and hold 3 hours (14 hours total)."
  expect program_for(notes) == "150°C/h to 1280°C, hold 15 min; full speed to 1100°C, hold 3 h"
  expect doubted(notes) == ["8 hours", "14 hours"]
}

test "an estimate times a ramp that has no speed" {
  notes = "Fire to 1280C (about 9 hours), hold 10 min. Cool fast to 1100C and hold about 4 hours."
  expect program_for(notes) == "140°C/h to 1280°C, hold 10 min; full speed to 1100°C, hold 4 h"
  expect doubted(notes) == ["9 hours"]
  expect program_for("Fire to cone 10 (about 9 hours)") == "141°C/h to 1285°C"
}

test "an estimate doesn't slow the next step" {
  notes = "150C/hr to 1280C, which takes about 8 hours. Cool to 1100C. Hold 4 hours."
  expect program_for(notes) == "150°C/h to 1280°C; full speed to 1100°C, hold 4 h"
  expect doubted(notes) == ["8 hours"]
}

// X stands for a temperature, and Y for a time.
table Move   | words: Str           | has_speed: Bool {
  rate_first | "120C/hr to X"       | true
  rate_last  | "Go to X at 120C/hr" | true
  fast       | "Go fast to X"       | true
  plain      | "Take it to X"       | false
  slowly     | "Go slowly to X"     | false
}

table Wording | words: Str                          | is_total: Bool {
  nothing     | ""                                  | false
  about       | " (about Y)"                        | false
  around      | ", around Y"                        | false
  roughly     | " roughly Y"                        | false
  shortened   | " (approx. Y)"                      | false
  sign        | " - ~Y"                             | false
  trailing    | " (Y, approximately)"               | false
  which       | ", which takes Y"                   | false
  should      | " (this should take me at least Y)" | false
  up_to       | " which can take up to Y"           | false
  taking      | ", taking about Y"                  | false
  full_load   | " (about Y, even with a full load)" | false
  from_cold   | " (about Y from room temperature)"  | false
  sentence    | ". This takes about Y"              | false
  total       | " (Y total)"                        | true
  in_total    | ", Y in total"                      | true
  total_of    | ", for a total of Y"                | true
  labeled     | " (total time with the holds: Y)"   | true
  whole       | " (the whole firing takes Y)"       | true
}

table Holding | words: Str {
  nothing     | ""
  joined      | ", hold Y"
  rough       | " and soak for about Y"
  next        | ". Hold about Y"
  noun        | ", then a Y hold"
}

type Degrees = Int where 100 <= it <= 1300
type Stages = List<(Move, Degrees, Wording, Holding)> where it.size <= 5

test "an estimate is marked, and changes nothing but the pace of its own step" (stages: Stages) {
  var notes = "", wanted = List<(Int, Pace, Int)>(), estimates = List<Text>()
  for index, (move, degrees, wording, holding) in stages {
    (hours, minutes) = (index + 2, index + 10)
    notes += move.words.replace("X", "{degrees}C") + wording.words.replace("Y", "{hours} hours")
    notes += holding.words.replace("Y", "{minutes} min") + ". "
    if wording != :nothing { estimates.push("{hours} hours") }
    pace: Pace = if move is :rate_first | :rate_last {
      :rate(Rate { per_hour: 120, scale: :celsius })
    } else if move.has_speed or wording.is_total or wording == :nothing {
      :full
    } else {
      :over(hours * 60)
    }

    wanted.push((degrees, pace, if holding == :nothing { 0 } else { minutes }))
  }

  expect read_notes(notes).steps.map(it => (it.target.degrees, it.pace, Int(it.hold))) == wanted
  expect doubted(notes).filter(it => it.ends_with("hours")) == estimates
}

test "an estimate leaves a hold alone, on whichever side of it it stands" {
  wording = each(Wording.all.filter(it => it is not :nothing | :sentence))
  places = [
    "Cool fast to 1100C and hold 3 hours#.",
    "Cool fast to 1100C, 3 hour hold#.",
    "Cool fast to 1100C#, 3 hours.",
    "Hold 3 hours at 1100C#.",
    "Cool fast to 1100C and hold 180#.",
    "\nRate | Temp | Hold\n9999 | 1100 | 3:00#",
  ]
  for place in places {
    aside = wording.words.replace("Y", "7 hours")
    notes = "150C/hr to 1280C. " + place.replace("#", aside)
    holds = read_notes(notes).steps.map(it => (it.target.degrees, Int(it.hold)))
    expect (notes, holds) == (notes, [(1280, 0), (1100, 180)]) and doubted(notes).has("7 hours")
  }
}

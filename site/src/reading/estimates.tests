import ../rules/scales { Rate }
import ../rules/steps { Pace }
import ./helpers { doubted, holds_in, outline, program_for }
import ./notes { read_notes }

test "how long a climb takes isn't a hold, and nor is a total" {
  aside = each("(about 8 hours)", "(this takes about 8 hours)")
  notes = "150C/hr to 1280C {aside}. Hold 15 minutes. "
    + "Cool fast to 1100C and hold 3 hours (14 hours total)."
  expect program_for(notes) == "150°C/h to 1280°C, hold 15 min; full speed to 1100°C, hold 3 h"
  expect doubted(notes) == ["8 hours", "14 hours"]
}

test "an estimate times a ramp that has no speed" {
  notes = "Fire to 1280C (about 9 hours), hold 10 min. Cool fast to 1100C and hold about 4 hours."
  expect program_for(notes) == "140°C/h to 1280°C, hold 10 min; full speed to 1100°C, hold 4 h"
  expect doubted(notes) == ["9 hours"]
  expect program_for("Fire to cone 10 (about 9 hours)") == "141°C/h to 1285°C"
}

test "an estimate doesn't slow the next step" {
  notes = "150C/hr to 1280C, which takes about 8 hours. Cool to 1100C. Hold 4 hours."
  expect program_for(notes) == "150°C/h to 1280°C; full speed to 1100°C, hold 4 h"
  expect doubted(notes) == ["8 hours"]
}

// X stands for a temperature, and Y for a time.
table Move   | words: Str           | has_speed: Bool {
  rate_first | "120C/hr to X"       | true
  rate_last  | "Go to X at 120C/hr" | true
  fast       | "Go fast to X"       | true
  plain      | "Take it to X"       | false
  slowly     | "Go slowly to X"     | false
}

table Wording | words: Str                          | is_total: Bool {
  nothing     | ""                                  | false
  about       | " (about Y)"                        | false
  around      | ", around Y"                        | false
  roughly     | " roughly Y"                        | false
  shortened   | " (approx. Y)"                      | false
  sign        | " - ~Y"                             | false
  trailing    | " (Y, approximately)"               | false
  which       | ", which takes Y"                   | false
  should      | " (this should take me at least Y)" | false
  up_to       | " which can take up to Y"           | false
  taking      | ", taking about Y"                  | false
  full_load   | " (about Y, even with a full load)" | false
  from_cold   | " (about Y from room temperature)"  | false
  sentence    | ". This takes about Y"              | false
  total       | " (Y total)"                        | true
  in_total    | ", Y in total"                      | true
  total_of    | ", for a total of Y"                | true
  labeled     | " (total time with the holds: Y)"   | true
  in_all      | " (about Y in all)"                 | true
  whole       | " (the whole firing takes Y)"       | true
}

table Holding | words: Str {
  nothing     | ""
  joined      | ", hold Y"
  rough       | " and soak for about Y"
  next        | ". Hold about Y"
  noun        | ", then a Y hold"
}

type Degrees = Int where 100 <= it <= 1300
type Stages = List<(Move, Degrees, Wording, Holding)> where it.size <= 5

test "an estimate is marked, and changes nothing but the pace of its own step" (
  stages: Stages,
  is_lowercase: Bool,
) {
  var notes = "", wanted = List<(Int, Pace, Int)>(), estimates = List<Text>()

  // The first stage could be a title if a later one is no hotter, so then another step leads.
  if stages.first() is some(first) and stages[1..].any(it => it.1 <= first.1) {
    notes = "Go fast to 50C. "
    wanted.push((50, :full, 0))
  }

  for index, (move, degrees, wording, holding) in stages {
    (hours, minutes) = (index + 2, index + 10)
    notes += move.words.replace("X", "{degrees}C") + wording.words.replace("Y", "{hours} hours")
    notes += holding.words.replace("Y", "{minutes} min") + ". "
    if wording != :nothing { estimates.push("{hours} hours") }
    pace: Pace = if move is :rate_first | :rate_last {
      :rate(Rate { per_hour: 120, scale: :celsius })
    } else if move.has_speed or wording.is_total or wording == :nothing {
      :full
    } else {
      :over(hours * 60)
    }

    wanted.push((degrees, pace, if holding == :nothing { 0 } else { minutes }))
  }

  if is_lowercase { notes = notes.lower_ascii() }
  expect read_notes(notes).steps().map(it => (it.target.degrees, it.pace, Int(it.hold))) == wanted
  expect doubted(notes).filter(it => it.ends_with("hours")) == estimates
}

test "an estimate leaves a hold alone, on whichever side of it it stands" {
  wording = each(Wording.all.filter(it => it is not :nothing | :sentence))
  places = [
    "Cool fast to 1100C and hold 3 hours#.",
    "Cool fast to 1100C, 3 hour hold#.",
    "Cool fast to 1100C#, 3 hours.",
    "Hold 3 hours at 1100C#.",
    "Cool fast to 1100C and hold 180#.",
    "\nRate | Temp | Hold\n9999 | 1100 | 3:00#",
  ]
  for place in places {
    aside = wording.words.replace("Y", "7 hours")
    notes = "150C/hr to 1280C. " + place.replace("#", aside)
    holds = holds_in(notes)
    expect (notes, holds) == (notes, [(1280, 0), (1100, 180)]) and doubted(notes).has("7 hours")
  }
}

test "a word can make a rough time a hold" {
  rest = each(
    "Cool fast to 1100C for roughly 3 hours.",
    "Cool fast to 1100C for a period of about 3 hours.",
    "Cool fast to 1100C and leave it there about 3 hours.",
    "Cool fast to 1100C, about 3 hours of soaking.",
    "Cool fast to 1100C with about a 3 hour soak.",
    "Cool fast to 1100C. Hold 3 hours, roughly.",
    "Soak at 1100C, about 3 hours.",
    "Hold at 1100C (2012F) (about 3 hours).",
    "Then about 3 hours at 1100C.",
    "\nRate | Temp | Hold\n9999 | 1100 | about 3 hours",
    "\nRate Temp Hold\n9999 1100 ~3 hours",
  )
  notes = "150C/hr to 1280C. {rest}"
  expect outline(notes)[1..] == ["full to 1100°C hold 180!"] and doubted(notes) == []
}

test "or a ramp" {
  notes =
    each("Heat to 600C in about 4 hours", "To 600C over ~4 hours", "Take about 4 hours to 600C")
  expect outline(notes) == ["240 min to 600°C"] and doubted(notes) == []
}

test "a word for holding that's about something else doesn't make a hold" {
  rest = each(
    "Cool fast to 1100C, no hold (about 7 hours).",
    "After soaking, cool fast to 1100C (about 7 hours).",
    "Keep going, fast to 1100C (about 7 hours).",
    "Cool fast to 1100C, keep the lid ajar (about 7 hours).",
    "Cool fast to 1100C (about 7 hours including the hold).",
    "Cool fast to 1100C (about 7 hours at that rate).",
  )
  notes = "150C/hr to 1280C. {rest}"
  expect outline(notes)[1..] == ["full to 1100°C"] and doubted(notes) == ["7 hours"]
}

test "an estimate finds its step, before it or after" {
  notes = each(
    "100C/hr to 600C, about 4 hours to 1280C, hold 10 min",
    "100C/hr to 600C. It takes 4 hours to reach 1280C. Hold 10 min",
    "100C/hr to 600C. Heat (about 4 hours) to 1280C about 10 min soak",
    "100C/hr to 600C. Go to 1280C about 4 hours hold 10 min",
    "100C/hr to 600C. Go to 1280C, hold 10 min (about 4 hours)",
    "100C/hr to 600C. Go to 1280C. The climb takes 4 hours. Hold 10 min",
    "100C/hr to 600C. Hold at 1280C (about 4 hours) for 10 min",
    "100C/hr to 600C\n1280C (about 4 hours)\nHold 10 min",
    "Rate | Temp | Hold | Notes\n100 | 600C | 0 |\n- | 1280 | 10 | takes 4 hours",
  )
  expect outline(notes) == ["100°C/h to 600°C", "240 min to 1280°C hold 10!"]
  expect doubted(notes) == ["4 hours"]
}

test "an estimate of something else times no step" {
  rest = each(
    ", then let it cool (about 12 hours), reheat to 900C",
    ", then switch off (takes about 12 hours). Heat to 900C",
    " (the climb takes 12 hours). Go to 900C",
    ", hold 1 min. It takes 12 hours. Go to 900C",
    ". Glazing takes 12 hours. Go to 900C",
    ", but never take more than 12 hours. Go to 900C",
    ". If it takes 12 hours, fire to 1300C. Go to 900C",
    ". Total time to 1280C: 12 hours. Go to 900C",
    ". Go to 900C. Cool to room temperature (about 12 hours)",
  )
  notes = "150C/hr to 1280C. Cool to 1100C{rest}"
  expect read_notes(notes).steps()[1..].map(it => (it.target.degrees, it.pace))
    == [(1100, Pace.full), (900, Pace.full)]
  expect doubted(notes).has("12 hours")
}

test "an estimate doesn't part a step from its rate, or give it the next one's" {
  notes = each(
    "Go to 600C about 4 hours 150C/hr to 1280C",
    "Go to 600C. This takes 4 hours. 150C/hr to 1280C",
    "Go to 600C, which takes 4 hrs. 150C/hr to 1280C",
    "Go to 600C (about 4 hours). 600-1280C (about 5 hours) at 150C/hr",
    "Go to 600C (about 4 hours). Go to 1280C (about 5 hours) at 150",
    "Go to 600C (about 4 hours). Go to 1280C (about 5 hours at 150C/hr)",
  )
  expect outline(notes) == ["240 min to 600°C", "150°C/h to 1280°C"]
}

expect outline("150C/hr to 1280C hold 15 min total 14 hours") == ["150°C/h to 1280°C hold 15!"]
expect outline("150C/hr to 1280C 9 hours total hold 15 min") == ["150°C/h to 1280°C hold 15!"]

test "a full stop ends an estimate, even before a small letter or a digit" {
  rest = each("15 min hold. To 1100C", "hold 15 minutes. total time varies. down to 1100C")
  expect outline("150C/hr to 1280C. This takes 8 hours. {rest}")
    == ["150°C/h to 1280°C hold 15!", "full to 1100°C"]
  expect outline("150C/hr to 1280C, about 8 hours. down to 1100C")[1..] == ["full to 1100°C"]
  expect outline("It takes 1 hr. 30 min. to reach 600C") == ["90 min to 600°C"]
}

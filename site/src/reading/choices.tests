import ./helpers { doubted, doubted_wording, holds_in, outline, program_for }

test "another choice of hold isn't a temperature" {
  (other, pots): (Text, Str) = each(("30", "large"), ("5", "small"))
  notes = "0-600C at 100C/hr. 600-1280C at 150C/hr, hold 20 min, or {other} for {pots} pots. "
    + "Cool fast to 1100C. Hold 3 hours."
  expect program_for(notes)
    == "100°C/h to 600°C; 150°C/h to 1280°C, hold 20 min; full speed to 1100°C, hold 3 h"
  expect doubted(notes) == [other]
}

// X stands for a temperature, Y for minutes, Z for the other choice, and # for where that goes.
table Holding | words: Str {
  after       | "Go fast to X, hold Y min#"
  with_for    | "Go fast to X for Y min#"
  bare        | "Go fast to X, hold Y#"
  noun        | "Go fast to X, Y min soak#"
  for_small   | "Go fast to X and hold Y min for small pots#"
  placed      | "Hold Y min at X#"
  alone       | "Go fast to X. Hold Y min#"
}

table Choice | words: Str {
  plain      | ", or Z"
  large      | ", or Z for large pots"
  bracketed  | " (or Z for a full load)"
  condition  | ", or even Z if they cool slowly"
  rough      | ", or about Z"
  limit      | ", or up to Z to heat them through"
  repeated   | ", or hold for Z"
  third      | ", or Z, or Z for platters"
  clause     | "; or Z for large pots"
}

type Degrees = Int where 700 <= it <= 1300
type Other = Int where 1 <= it <= 300
type Stages = List<(Holding, Degrees, Choice, Other, Bool)> where it.size <= 4

test "another choice of time is marked, and changes no step" (stages: Stages) {
  var notes = "", wanted = List<(Int, Int)>(), others = List<Text>()
  for (holding, degrees, choice, number, has_unit) in stages {
    other = if has_unit { "{number} min" } else { "{number}" }
    notes += holding.words
      .replace("X", "{degrees}C")
      .replace("Y", "20")
      .replace("#", choice.words.replace("Z", other))
    notes += ". Hold 2 hours.\n"
    wanted.extend([(degrees, 20), (degrees, 120)])
    others.extend(if choice == :third { [other, other][..] } else { [other][..] })
  }

  steps = holds_in(notes)
  expect (notes, steps) == (notes, wanted)
  expect doubted_wording(notes).filter(it => not it.ends_with("C")) == others
}

test "the first choice is kept, with its own temperature" {
  (rest, doubts): (Str, List<Text>) = each(
    ("Cool to 1100C. Hold 3 hours, or 2 hours at 1120C.", ["2 hours", "1120C"]),
    ("Cool to 1100C, hold 3 hours or 2 hours at 1120C.", ["2 hours", "1120C"]),
    ("Hold 3 hours or 4 hours at 1100C.", ["4 hours"]),
    ("Hold 3 hours (or 4) at 1100C.", ["4"]),
    ("Cool to 1100C. Hold 3 hours or, for large pots, 4.", ["4"]),
    ("\nRate | Temp | Hold\n9999 | 1100 | 180 or 240", ["240"]),
    ("\n9999 1100 3:00 or 4:00", ["4:00"]),
  )
  notes = "150C/hr to 1280C. {rest}"
  expect outline(notes)[1..] == ["full to 1100°C hold 180!"] and doubted(notes) == doubts
}

test "another choice of ramp time or of estimate isn't a hold" {
  rest =
    each("over 8 hours, or 10 hours", "(about 8 hours, or 10 hours)", "takes 8 hours to 10 hours")
  expect outline("Firing to 1280C {rest}. Hold 5 min") == ["480 min to 1280°C hold 5!"]
}

test "a step after \"or\" isn't a choice of time" {
  rest = each("or so, 1100 for 3 hours", "or 1100 for 3 hours", "or cool to 1100, hold 3 hours")
  expect outline("150C/hr to 1280C, hold 20 min {rest}")[1..] == ["full to 1100°C hold 180!"]
}

expect outline("150C/hr to 900C (about 7 hours), or 9:30") == ["150°C/h to 900°C"]
expect outline("150C/hr to 900C (about 7 hours), or hold 30 min") == ["150°C/h to 900°C hold 30!"]

import ../rules/scales { Scale }
import ./helpers { climb_and_soak, doubted, doubted_wording, program_for, targets_in }
import ./notes { read_notes }

test "cooling to room temperature isn't skipped if the firing goes on" {
  notes = "150C/h to 1280C. Cool to room temperature. Refire at 100C/h to 800C, hold 30 min."
  expect program_for(notes)
    == "150°C/h to 1280°C; full speed to 20°C; 100°C/h to 800°C, hold 30 min"
  expect doubted(notes) == ["room temperature"]
}

// X stands for a temperature.
table Move | words: Str                         | rises: Bool {
  heat     | "Heat at 90C/h to X"               | true
  refire   | "Refire at 90C/h to X"             | true
  up       | "Go back up to X at 90C/h"         | true
  off      | "Switch off. Reheat at 90C/h to X" | true
  cool     | "Cool at 90C/h to X"               | false
  drop     | "Let the heat drop to X at 90C/h"  | false
  crash    | "Crash to X"                       | false
}

type Degrees = Int where 100 <= it <= 1300
type Stages = List<(Bool, Move, Degrees)> where it.size <= 5

test "the kiln goes cold when it's told to, and a step that goes the wrong way is pointed to" (
  stages: Stages,
) {
  var notes = "150C/h to 1250C.", wanted: List<Int> = [1250], doubts = List<Text>()
  for (goes_cold, move, degrees) in stages {
    if goes_cold {
      notes += " Cool to room temperature."
      wanted.push(20)
      doubts.push("room temperature")
    }

    notes += " " + move.words.replace("X", "{degrees}C") + "."
    from = wanted[wanted.size - 1]
    if degrees != from and (degrees > from) != move.rises { doubts.push("{degrees}C") }
    wanted.push(degrees)
  }

  // As the last step, it's just the end of the firing.
  notes += " Cool to room temperature."
  expect (notes, targets_in(notes)) == (notes, wanted)
  expect (notes, doubted_wording(notes)) == (notes, doubts)
}

test "a number that's read in the wrong scale is pointed to if it turns a step round" {
  (notes, number): (Str, Text) = each(
    ("150C/h to 1100C. Climb 108F/h to 1280.", "1280"),
    ("270F/h to 2200F. Cool at 50C/h to 1300.", "1300"),
  )
  expect doubted(notes) == [number]
}

test "a word that's about something else gives no direction" {
  step = each("Fire to 1100", "Lower the heat to 1100", "Heat to 1290 50/h to 1100")
  expect doubted("150C/h to 1280C. {step}").all(it => it != "1100")
}

test "a rate doesn't switch a temperature's scale unseen" {
  expect program_for(climb_and_soak + "Cool at 200F/hr to 1100.").ends_with("111°C/h to 593°C")
  expect doubted(climb_and_soak + "Cool at 200F/hr to 1100.") == ["1100"]
  expect doubted(climb_and_soak + "Cool at 200F/hr to 1100C. Hold 12 hours.") == []
}

// Each of these names a scale, apart from a plain target.
type Naming = target(Scale) | rate(Scale) | change(Scale) | plain_target | cone
type Namings = List<Naming> where it.size <= 12

test "a temperature is marked just if it's read in another scale than the last that named one" (
  first: Scale,
  namings: Namings,
) {
  var notes = "Go fast to 1000{first.symbol}.", named = first, plain = List<(Int, Scale)>()
  for index, naming in namings {
    degrees = 900 + index
    notes += match naming {
      :target(scale) => " Go fast to {degrees}{scale.symbol}."
      :rate(scale) => " 90{scale.symbol}/h to {degrees}."
      :change(scale) => " Drop fast by 30{scale.symbol}."
      :plain_target => " Go fast to {degrees}."
      :cone => " Go fast to cone 04."
    }

    if naming is :target(scale) { named = scale }
    if naming is :rate(_) | :plain_target { plain.push((index + 1, named)) }
  }

  steps = read_notes(notes).steps
  switched = plain.filter(((step, scale)) => steps[step].target.scale != scale)
  expect (notes, doubted_wording(notes))
    == (notes, switched.map(it => "{steps[it.0].target.degrees}"))
}

test "a scale that's stated settles it, and one that's left out counts only if it's the first" {
  (notes, doubts): (Str, List<Text>) = each(
    ("150C/h to 1280C. The rest is in °F. 200F/h to 1100.", []),
    ("150C/h to 1280. 200F/h to 1100.", []),
    ("150C/h to 1280C. Never pass 2400F. 200F/h to 1100.", ["2400F", "1100"]),
    ("270F/h to 2300F. Never pass 1300C. 200F/h to 1100.", ["1300C"]),
    ("Crystals like 1100C. 200F/h to 1100.", ["1100C", "1100"]),
    ("Never pass 150C/h. Go 200F/h to 1100.", ["150C/h"]),
    ("Preheat 200F. 150C/h to 1280.", ["200F", "1280"]),
    ("Rate | Temp (C) | Hold\n150 | 1280 | 0\nGo 200F/h to 1100.", ["1100"]),
    ("150C/h to 1280C.\nRate (°F/h) | Temp | Hold\n200 | 1100 | 0", ["1100"]),
    ("150C/h to 1280C.\nRate (°F/h) | Temp (°F) | Hold\n200 | 1100 | 0", []),
  )
  expect (notes, doubted(notes)) == (notes, doubts)
}

import ./helpers { doubted, doubted_wording, program_for, targets_in }

test "cooling to room temperature isn't skipped if the firing goes on" {
  notes = "150C/h to 1280C. Cool to room temperature. Refire at 100C/h to 800C, hold 30 min."
  expect program_for(notes)
    == "150°C/h to 1280°C; full speed to 20°C; 100°C/h to 800°C, hold 30 min"
  expect doubted(notes) == ["room temperature"]
}

// X stands for a temperature.
table Move | words: Str                         | rises: Bool {
  heat     | "Heat at 90C/h to X"               | true
  refire   | "Refire at 90C/h to X"             | true
  up       | "Go back up to X at 90C/h"         | true
  off      | "Switch off. Reheat at 90C/h to X" | true
  cool     | "Cool at 90C/h to X"               | false
  drop     | "Let the heat drop to X at 90C/h"  | false
  crash    | "Crash to X"                       | false
}

type Degrees = Int where 100 <= it <= 1300
type Stages = List<(Bool, Move, Degrees)> where it.size <= 5

test "the kiln goes cold when it's told to, and a step that goes the wrong way is pointed to" (
  stages: Stages,
) {
  var notes = "150C/h to 1250C.", wanted: List<Int> = [1250], doubts = List<Text>()
  for (goes_cold, move, degrees) in stages {
    if goes_cold {
      notes += " Cool to room temperature."
      wanted.push(20)
      doubts.push("room temperature")
    }

    notes += " " + move.words.replace("X", "{degrees}C") + "."
    from = wanted[wanted.size - 1]
    if degrees != from and (degrees > from) != move.rises { doubts.push("{degrees}C") }
    wanted.push(degrees)
  }

  // As the last step, it's just the end of the firing.
  notes += " Cool to room temperature."
  expect (notes, targets_in(notes)) == (notes, wanted)
  expect (notes, doubted_wording(notes)) == (notes, doubts)
}

test "a number that's read in the wrong scale is pointed to if it turns a step round" {
  (notes, number): (Str, Text) = each(
    ("150C/h to 1100C. Climb 108F/h to 1280.", "1280"),
    ("270F/h to 2200F. Cool at 50C/h to 1300.", "1300"),
  )
  expect doubted(notes) == [number]
}

test "a word that's about something else gives no direction" {
  step = each("Fire to 1100", "Lower the heat to 1100", "Heat to 1290 50/h to 1100")
  expect doubted("150C/h to 1280C. {step}").all(it => it != "1100")
}

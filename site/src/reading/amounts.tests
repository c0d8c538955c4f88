import ./helpers { doubted, holds_in, program_for }
import ./notes { read_notes }

test "the size of a drop isn't a temperature to cool to" {
  notes = "150C/h to 1280C. Crash to 1100C. Drop 50 degrees to 1050 at 25/h, hold 1 hour."
  expect program_for(notes) == "150°C/h to 1280°C; full speed to 1100°C; 25°C/h to 1050°C, hold 1 h"
  expect doubted(notes) == ["50 degrees"]
}

// X stands for a target, and Z for how far that is from 1100°C.
table Both  | words: Str {
  rate      | "V Z degrees to X at 25/h"
  timed     | "V ZC to X over 2 hours"
  bare      | "V Z to X"
  with_by   | "V by Z degrees to X"
  comma     | "V Z degrees, to X, over 2 hours"
  bracketed | "V Z degrees (to X)"
  after     | "V to X, a drop of Z degrees,"
  remark    | "V to X (a rise of Z degrees)"
}

type Distance = Int where 20 <= it <= 300

test "a step that gives both a change and a target goes just to its target" (size: Distance) {
  for both in Both.all {
    for (verb, target) in [("Drop", 1100 - size), ("Go up", 1100 + size)] {
      step = both.words.replace("V", verb).replace("X", "{target}").replace("Z", "{size}")
      notes = "Go fast to 1100C. {step} and hold 1 hour."
      steps = holds_in(notes)
      expect (notes, steps) == (notes, [(1100, 0), (target, 60)])
    }
  }
}

table Amount | words: Str {
  bracketed  | "Drop to 1000C (ZC)"
  signed     | "+ZC"
  tolerance  | "Drop to 1000C ± ZC"
  below      | "Drop to ZC below the peak"
  under      | "Hold at Z degrees under that"
  compared   | "Cool to Z degrees lower than the peak"
  last       | "Go 60C/h for the last Z degrees to 1000C"
  in_other   | "Drop 4ZF"
}

test "no amount sends a hot kiln cold without a warning" (size: Distance) {
  for amount in Amount.all {
    step = amount.words.replace("4Z", "{400 + size}").replace("Z", "{size}")
    notes = "150C/h to 1280C. Crash to 1100C. {step}, hold 1 hour."
    goes_cold = read_notes(notes).steps.any(it => it.target.to(:celsius).degrees < 700)
    expect (notes, goes_cold and doubted(notes) == []) == (notes, false)
  }
}

test "but it can be told to go cold, and a cold kiln can be warmed" {
  notes = each("150C/h to 1280C. 50C/h to 200C", "90C for 1 hour. 80C for 1 hour. 60C/h to 900C")
  expect doubted(notes).all(it => it == "90C")
}

// Steps that move by an amount, as "drop 50 degrees" does.
import ./helpers { climb, doubted, holds_in, outline, program_for, schedule, targets_in }
import ./notes { read_notes }

test "lowering the temperature 50 degrees isn't cooling to 50" {
  notes = "150C/hr to 1280. Drop fast to 1100 and hold 2 hours. "
    + "Lower the temperature 50 degrees and hold 1 hour. Raise it 30 degrees and hold 30 min."
  expect program_for(notes)
    == "150°C/h to 1280°C; full speed to 1100°C, hold 2 h; "
      + "full speed to 1050°C, hold 1 h; full speed to 1080°C, hold 30 min"
}

test "a change moves from where the kiln is, and a number after \"to\" is a target" {
  (verb, sign): (Str, Int) =
    each(("Lower", -1), ("Drop", -1), ("Cool", -1), ("Raise", 1), ("Increase", 1), ("Heat", 1))
  object = each("", "the temperature", "the temp", "the temp.", "the kiln", "the kiln's temp", "it")
  start = "150C/h to 900. {verb} {object}"
  for lead in ["", "by", "another", "about"] {
    for amount in [5, 50, 400] {
      for unit in ["", " degrees", "°C"] {
        expect outline("{start} {lead} {amount}{unit} and hold 1 hour [flexible]")[1..]
          == ["full to {900 + sign * amount}°C hold 60"]
      }
    }
  }

  expect outline("{start} to 50 degrees")[1..] == ["full to 50°C"]
}

test "changes in the other scale don't drift" {
  // Each is 5.56°C, and the nine make 50°C.
  notes = "150C/h to 1100. " + "Drop 10F. ".repeat(9) + "Hold 1 hour. Raise 100F. Drop 100F."
  expect targets_in(notes)
    == [1100, 1094, 1088, 1083, 1077, 1072, 1066, 1061, 1055, 1050, 1105, 1050]
  expect targets_in("To 1100C. Drop 10F. Go to 1000C. Raise 1F") == [1100, 1094, 1000, 1000]
}

test "naming the kiln or its temperature after the verb changes nothing" {
  object = each("the temperature", "the temp", "the kiln", "it")
  rest =
    each("401", "401 degrees", "1050 for 1 hour", "50/h to 700", "50 to 850", "90F in 10 min", "0")
  expect outline("150C/h to 900. Lower {object} {rest}") == outline("150C/h to 900. Lower {rest}")
}

test "a clipped or hurried change is still a change, but a label gives a target" {
  change = each("Lower temperature 50", "Drop fast 50 degrees", "Reduce the temp slowly 50°")
  expect outline("150C/h to 900. {change}")[1..] == ["full to 850°C"]
  label = each("Preheat temp 90", "Lower temp: 90", "Kiln temperature 90")
  expect outline("150C/h to 900. {label}")[1..] == ["full to 90°C"]
}

test "lowering the heat goes down" {
  words = each(
    "Lower the heat by",
    "Reduce heat",
    "Decrease the heat by",
    "Drop the heat by",
    "Cut the heat by",
  )
  notes = "{climb}{words} 100 degrees at 200C/hr, hold 3 hours."
  expect program_for(notes) == "150°C/h to 1280°C; 200°C/h to 1180°C, hold 3 h"
  expect doubted(notes) == []
}

test "after a hold, the heat can be lowered or raised" {
  expect program_for(schedule + "Lower the heat 30 degrees, hold 1 hour.")
    .ends_with("hold 3 h; full speed to 1070°C, hold 1 h")
  expect program_for(schedule + "Raise the heat by 20 degrees at 60C/hr.")
    .ends_with("hold 3 h; 60°C/h to 1120°C")
}

// Z stands for an amount. Each of these tells the kiln to go down, though not all are understood.
table Order | words: Str                      | is_read: Bool {
  heat      | "V heat Z"                      | true
  heat_by   | "V heat by Z"                   | true
  the_heat  | "V the heat Z"                  | true
  by        | "V the heat by about Z"         | true
  another   | "V the heat another Z"          | true
  slowly    | "V the heat slowly Z"           | true
  your      | "V your heat by Z"              | true
  kilns     | "V the kiln's heat by Z"        | true
  fire      | "V the fire by Z"               | true
  wrapped   | "V the\nheat by Z"              | true
  turned    | "turn the heat down Z"          | true
  let       | "let the heat fall by Z"        | true
  overall   | "V the overall heat by Z"       | false
  hotter    | "V the higher temperature by Z" | false
  after     | "turn the heat Z down"          | false
  less      | "heat Z less"                   | false
  negative  | "heat by -Z"                    | false
  lost      | "lose heat by Z"                | false
  taken     | "take away heat Z"              | false
  passive   | "heat is reduced by Z"          | false
  subject   | "heat sinks by Z"               | false
  eased     | "ease the heat by Z"            | false
  backed    | "back off by Z"                 | false
  cut       | "cut the temperature by Z"      | false
  cooling   | "keep cooling by Z"             | false
  parted    | "cut it back, by Z"             | false
}

const verbs: List<Text> = ["lower", "reduce", "decrease", "drop", "cut", "lowering", "reducing"]

// A word for going up may be left over from the step before. X stands for its temperature.
const leads: List<Text> = [
  "150C/h to X. ",
  "Heat to X at 150C/h, then ",
  "Fire at 150C/h to X and ",
]

type Start = Int where 500 <= it <= 1400
type Amount = Int where 1 <= it <= 400

test "an order to go down by an amount is followed or marked, and never makes the kiln hotter" (
  start: Start,
  amount: Amount,
  picks: (u8, u8),
) {
  (lead, verb) = (leads[Int(picks.0) % leads.size], verbs[Int(picks.1) % verbs.size])
  for order in Order.all {
    step = order.words.replace("V", verb).replace("Z", "{amount} degrees")
    notes = lead.replace("X", "{start}C") + step + " at 90C/h, hold 1 hour."
    wanted: List<Int> = if order.is_read { [start, start - amount] } else { [start] }
    expect (notes, targets_in(notes)) == (notes, wanted)
    expect (notes, doubted(notes).has("{amount} degrees")) == (notes, not order.is_read)

    // A cold kiln has nowhere to go.
    expect (step, targets_in(step).all(it => it <= 20)) == (step, true)
  }
}

test "an order to go up still does" (amount: Amount) {
  for order in [
    "Raise the heat by Z",
    "Increase heat Z",
    "Turn the heat up Z",
    "Boost the heat by Z",
    "Let the kiln heat by Z",
    "Now re-heat it by Z",
    "Slowly heat the kiln Z",
    "After the dip heat by Z",
    "After cooling reheat Z",
    "Lower the lid and heat Z",
    "Make the rise Z",
    "Raise it, slowly, by Z",
    "Heat to 1000C, then by another Z",
  ] {
    notes = "150C/h to 1000C. " + order.replace("Z", "{amount} degrees")
    expect (notes, targets_in(notes).last()) == (notes, some(1000 + amount))
  }
}

test "the size of a drop isn't a temperature to cool to" {
  notes = "150C/h to 1280C. Crash to 1100C. Drop 50 degrees to 1050 at 25/h, hold 1 hour."
  expect program_for(notes) == "150°C/h to 1280°C; full speed to 1100°C; 25°C/h to 1050°C, hold 1 h"
  expect doubted(notes) == ["50 degrees"]
}

// X stands for a target, and Z for how far that is from 1100°C.
table Both  | words: Str {
  rate      | "V Z degrees to X at 25/h"
  timed     | "V ZC to X over 2 hours"
  bare      | "V Z to X"
  with_by   | "V by Z degrees to X"
  comma     | "V Z degrees, to X, over 2 hours"
  bracketed | "V Z degrees (to X)"
  after     | "V to X, a drop of Z degrees,"
  remark    | "V to X (a rise of Z degrees)"
}

type Distance = Int where 20 <= it <= 300

test "a step that gives both a change and a target goes just to its target" (size: Distance) {
  for both in Both.all {
    for (verb, target) in [("Drop", 1100 - size), ("Go up", 1100 + size)] {
      step = both.words.replace("V", verb).replace("X", "{target}").replace("Z", "{size}")
      notes = "Go fast to 1100C. {step} and hold 1 hour."
      steps = holds_in(notes)
      expect (notes, steps) == (notes, [(1100, 0), (target, 60)])
    }
  }
}

table Mention | words: Str {
  bracketed   | "Drop to 1000C (ZC)"
  signed      | "+ZC"
  tolerance   | "Drop to 1000C ± ZC"
  below       | "Drop to ZC below the peak"
  under       | "Hold at Z degrees under that"
  compared    | "Cool to Z degrees lower than the peak"
  last        | "Go 60C/h for the last Z degrees to 1000C"
  in_other    | "Drop 4ZF"
}

test "no amount sends a hot kiln cold without a warning" (size: Distance) {
  for mention in Mention.all {
    step = mention.words.replace("4Z", "{400 + size}").replace("Z", "{size}")
    notes = "150C/h to 1280C. Crash to 1100C. {step}, hold 1 hour."
    goes_cold = read_notes(notes).steps().any(it => it.target.to(:celsius).degrees < 700)
    expect (notes, goes_cold and doubted(notes) == []) == (notes, false)
  }
}

test "but it can be told to go cold, and a cold kiln can be warmed" {
  notes = each("150C/h to 1280C. 50C/h to 200C", "90C for 1 hour. 80C for 1 hour. 60C/h to 900C")
  expect doubted(notes).all(it => it == "90C")
}

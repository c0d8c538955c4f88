import ./helpers { climb, doubted, program_for, schedule, targets_in }

test "lowering the heat goes down" {
  words = each(
    "Lower the heat by",
    "Reduce heat",
    "Decrease the heat by",
    "Drop the heat by",
    "Cut the heat by",
  )
  notes = "{climb}{words} 100 degrees at 200C/hr, hold 3 hours."
  expect program_for(notes) == "150°C/h to 1280°C; 200°C/h to 1180°C, hold 3 h"
  expect doubted(notes) == []
}

test "after a hold, the heat can be lowered or raised" {
  expect program_for(schedule + "Lower the heat 30 degrees, hold 1 hour.")
    .ends_with("hold 3 h; full speed to 1070°C, hold 1 h")
  expect program_for(schedule + "Raise the heat by 20 degrees at 60C/hr.")
    .ends_with("hold 3 h; 60°C/h to 1120°C")
}

// Z stands for an amount. Each of these tells the kiln to go down, though not all are understood.
table Order | words: Str                      | is_read: Bool {
  heat      | "V heat Z"                      | true
  heat_by   | "V heat by Z"                   | true
  the_heat  | "V the heat Z"                  | true
  by        | "V the heat by about Z"         | true
  another   | "V the heat another Z"          | true
  slowly    | "V the heat slowly Z"           | true
  your      | "V your heat by Z"              | true
  kilns     | "V the kiln's heat by Z"        | true
  fire      | "V the fire by Z"               | true
  wrapped   | "V the\nheat by Z"              | true
  turned    | "turn the heat down Z"          | true
  let       | "let the heat fall by Z"        | true
  overall   | "V the overall heat by Z"       | false
  hotter    | "V the higher temperature by Z" | false
  after     | "turn the heat Z down"          | false
  less      | "heat Z less"                   | false
  negative  | "heat by -Z"                    | false
  lost      | "lose heat by Z"                | false
  taken     | "take away heat Z"              | false
  passive   | "heat is reduced by Z"          | false
  subject   | "heat sinks by Z"               | false
  eased     | "ease the heat by Z"            | false
  backed    | "back off by Z"                 | false
  cut       | "cut the temperature by Z"      | false
  cooling   | "keep cooling by Z"             | false
  parted    | "cut it back, by Z"             | false
}

const verbs: List<Text> = ["lower", "reduce", "decrease", "drop", "cut", "lowering", "reducing"]

// A word for going up may be left over from the step before. X stands for its temperature.
const leads: List<Text> = [
  "150C/h to X. ",
  "Heat to X at 150C/h, then ",
  "Fire at 150C/h to X and ",
]

type Start = Int where 500 <= it <= 1400
type Amount = Int where 1 <= it <= 400

test "an order to go down by an amount is followed or marked, and never makes the kiln hotter" (
  start: Start,
  amount: Amount,
  picks: (u8, u8),
) {
  (lead, verb) = (leads[Int(picks.0) % leads.size], verbs[Int(picks.1) % verbs.size])
  for order in Order.all {
    step = order.words.replace("V", verb).replace("Z", "{amount} degrees")
    notes = lead.replace("X", "{start}C") + step + " at 90C/h, hold 1 hour."
    wanted: List<Int> = if order.is_read { [start, start - amount] } else { [start] }
    expect (notes, targets_in(notes)) == (notes, wanted)
    expect (notes, doubted(notes).has("{amount} degrees")) == (notes, not order.is_read)

    // A cold kiln has nowhere to go.
    expect (step, targets_in(step).all(it => it <= 20)) == (step, true)
  }
}

test "an order to go up still does" (amount: Amount) {
  for order in [
    "Raise the heat by Z",
    "Increase heat Z",
    "Turn the heat up Z",
    "Boost the heat by Z",
    "Let the kiln heat by Z",
    "Now re-heat it by Z",
    "Slowly heat the kiln Z",
    "After the dip heat by Z",
    "After cooling reheat Z",
    "Lower the lid and heat Z",
    "Make the rise Z",
    "Raise it, slowly, by Z",
    "Heat to 1000C, then by another Z",
  ] {
    notes = "150C/h to 1000C. " + order.replace("Z", "{amount} degrees")
    expect (notes, targets_in(notes).last()) == (notes, some(1000 + amount))
  }
}

import ./helpers { climb_and_soak, doubted, doubted_wording, outline, program_for, remarked }
import ./notes { read_notes }

const to_peak = "150C/hr to 1280, hold 10 min. "
const peak = "150°C/h to 1280°C, hold 10 min"

test "opening the vents to cool to a temperature is a step" {
  vents = each("Open the vents to cool to 1100.", "Open the peepholes and drop to 1100.")
  notes = "{to_peak}{vents} Hold 3 hours."
  expect program_for(notes) == "{peak}; full speed to 1100°C, hold 3 h" and doubted(notes) == []
}

test "a hold is left out with its temperature" {
  notes = "{to_peak}If the crystals are small, try 1050. Hold 3 hours."
  expect program_for(notes) == peak and doubted(notes) == ["1050", "3 hours"]
}

// X stands for a temperature, and Y for a time.
table Mention | words: Str {
  step        | "Cool fast to X"
  vents       | "Open all the vents and let it cool to X"
  spyholes    | "Open the spy holes until it drops to X"
  lid         | "Open the lid to cool to X"
  condition   | "If they're small, try X"
  refusal     | "Don't open the vents to cool to X"
  limit       | "Never go below X"
  chat        | "Crystals like X"
  vague       | "Then X or so"
  restated    | "Go to X°C (9°F)"
}

table Holding | words: Str {
  alone       | ". Hold Y"
  chatty      | ". Use 2 coats. Now soak for Y"
  onward      | ". Hold Y, then let it cool"
  twice       | ". Hold Y. Hold Y"
  joined      | ", and hold Y"
  next_line   | "\nRest Y"
}

type Growth = Int where 70 <= it <= 1200
type Stages = List<(Mention, Growth, Holding)> where it.size <= 6

test "a hold is at its own temperature, or else both are pointed to" (stages: Stages) {
  var notes = "150C/h to 1280"
  var wanted = Map<Int, Int>()
  for index, (mention, degrees, holding) in stages {
    // No two stages have the same time, so a hold shows which stage it came from.
    minutes = index + 1
    wanted[minutes] = degrees
    notes += ".\n" + mention.words.replace("X", "{degrees}")
    notes += holding.words.replace("Y", "{minutes} min")
  }

  (steps, doubts) = (read_notes(notes).steps(), doubted(notes))
  for step in steps {
    expect step.hold == 0 or wanted.get(step.hold) == step.target.degrees
  }

  for index, (mention, degrees, _) in stages {
    is_kept = steps.any(it => it.hold == index + 1)
    expect is_kept == (mention is :step | :vents | :spyholes | :restated)
    expect is_kept or (doubts.has("{degrees}") and doubts.has("{index + 1} min"))
  }
}

test "a temperature can be left out in other ways" {
  (rest, doubts): (Str, List<Text>) = each(
    ("Hold 3 hours between 1050 and 1100.", ["3 hours", "1050", "1100"]),
    ("Hold 3 hours, ideally near 1050.", ["3 hours", "1050"]),
    ("Then cone 04. Hold 3 hours.", ["cone 04", "3 hours"]),
    ("If it runs, lower it 15. Hold 3 hours.", ["15", "3 hours"]),
    ("\n50 for 3 hours.", ["50", "3 hours"]),
    ("Cool to room temperature and hold 1 hour. Hold 3 hours.", ["1 hour", "3 hours"]),
    ("Open the vents for 20 min at 1200.", ["20 min", "1200"]),
  )
  expect program_for(to_peak + rest) == peak and doubted(to_peak + rest) == doubts
}

test "a hold can lose its temperature within a sentence" {
  rest = each("then if small try 1050, hold 3 hours", "then hold 3 hours near 1050")
  notes = "150C/h to 1280, {rest}"
  expect program_for(notes) == "150°C/h to 1280°C" and doubted(notes).has("3 hours")
}

test "a second choice of temperature is left out, and isn't a restatement" {
  notes = "{to_peak}Cool to 1100C or 1050C. Hold 3 hours."
  expect program_for(notes) == "{peak}; full speed to 1100°C"
  expect doubted(notes) == ["1050C", "3 hours"]
}

test "a hold stays if its temperature was read" {
  rest = each(
    "Cool to 1100C (2012F). Hold 3 hours.",
    "Cool to 1100 (2012F). Hold 3 hours.",
    "Cool to 1100, which is cone 02. Hold 3 hours.",
    "Cool to 1100. Hold 3 hours for cone 02.",
    "Try 1050. Cool to 1100. Hold 3 hours.",
    "Try 1050. Hold 3 hours at 1100.",
    "Try 1050. At 1100, hold 3 hours.",
    "Cool to 1100, never below 1050, and hold 3 hours.",
    "Cool to 1100C or 1050C and hold 3 hours.",
    "Cool to 1100 and hold 3 hours, though some like 1050.",
    "Cool to 1100. Hold 3 hours, but never go below 1050.",
    "Cool to 1100. Hold 3 hours, then open the lid at 200C.",
    "Cool to 1100. Hold 180 min, or 45 if they're small.",
    "Cool to 1100. It has 25% of frit 3110, in 3 coats. Hold 3 hours.",
    "Open the vents at 1200 for 5 min to cool to 1100 and hold 3 hours.",
  )
  expect program_for(to_peak + rest) == "{peak}; full speed to 1100°C, hold 3 h"
}

test "seconds and days aren't taken for minutes" {
  (number, unit) =
    each(("30", " seconds"), ("90", " sec"), ("45", "s"), ("1", " day"), ("2", " days"))
  notes = "150C/h to 1280, hold {number}{unit}. Cool fast to 1100 and hold 2 hours."
  expect program_for(notes) == "150°C/h to 1280°C; full speed to 1100°C, hold 2 h"
  expect doubted(notes) == [number]
}

test "a rate doesn't outlast a hold that's left out" {
  notes = "{to_peak}At 50/h try 300, hold 1 hour. Go to 900."
  expect outline(notes)[1..] == ["full to 900°C"] and doubted(notes) == ["50/h", "300", "1 hour"]
}

test "a cone in a title is doubted unless the firing goes there" {
  expect doubted("Cone 10 crystals\n150C/h to 1280") == []
  expect doubted("Fire cone 10. Drop fast to 1100C and hold 3 hours.") == ["cone 10", "3 hours"]
}

expect doubted(List.filled_by(30, i => "{i + 1}. Go 90C/h to 900").join("\n")) == []

const after_growth = to_peak + "Cool fast to 1100 and hold 3 hours. "
const growth = "{peak}; full speed to 1100°C, hold 3 h"

test "waiting for the kiln to cool isn't a hold" {
  notes =
    after_growth + each("Wait 24 hours before opening the kiln.", "Switch off and wait 24 hours.")
  expect program_for(notes) == growth and doubted(notes) == ["24 hours"]
}

test "switching off can be a way to reach the next step" {
  notes = to_peak + "Turn the kiln off and wait until it reaches 1100. Hold 3 hours."
  expect program_for(notes) == growth and doubted(notes) == []
}

table Lead       | words: Str                         | is_off: Bool {
  nothing        | ""                                 | false
  switch_off     | "Switch off and "                  | true
  turned_off     | "Turn your kiln off. Go to bed.\n" | true
  kiln_off       | "Kiln off, "                       | true
  off_on_arrival | "Switch off at 1100 and "          | true
  off_then_step  | "Turn off, and wait until it reaches 1100. " | false
  vent_off       | "Turn the vent off and "           | false
  fan_off        | "Switch off the fan. "             | false
  left_on        | "Don't switch off. "               | false
  burned_off     | "The wax burns off. "              | false
}

table Verb | words: Str       | is_wait: Bool {
  wait     | "wait"           | true
  sit      | "let it sit for" | true
  rest     | "rest"           | true
  hold     | "hold"           | false
  soak     | "sit and soak"   | false
}

table Sequel | words: Str                   | opens_kiln: Bool {
  nothing    | ""                           | false
  opening    | " before opening"            | true
  open       | ", then open the lid"        | true
  unloading  | " before unloading the kiln" | true
  unload     | " and unload"                | true
  vents      | ", then open the vents"      | false
  peepholes  | " before opening a peephole" | false
  ajar       | " with the lid open"         | false
  next       | ". Open the kiln tomorrow"   | false
}

test "a wait is a hold just when the firing is still on, or it has its own temperature" {
  lead = each(Lead.all)
  for verb in Verb.all {
    for sequel in Sequel.all {
      for place in ["", " at 1100"] {
        notes = "{after_growth}{lead.words}{verb.words} 24 hours{place}{sequel.words}."
        is_hold = not verb.is_wait or place != "" or not (lead.is_off or sequel.opens_kiln)
        minutes = read_notes(notes).steps().sum(it => Int(it.hold))
        expect (notes, minutes) == (notes, 190 + if is_hold { 24 * 60 } else { 0 })
        expect (notes, doubted_wording(notes)) == (notes, ["24 hours"])
        expect (notes, remarked(notes).has((:long_hold, "24 hours"))) == (notes, is_hold)
      }
    }
  }
}

test "a wait has other wordings, and doesn't take a temperature that a hold has had" {
  rest = each(
    "Cool fast to 1100 and hold 3 hours, then switch off and leave it 24 hours.",
    "Cool fast to 1100, hold 3 hours and wait 24 hours before opening.",
    "Cool fast to 1100, then hold 3 hours. Before opening the kiln, wait 24 hours.",
    "Hold 3 hours at 1100. After the soak, switch off and leave it 24 hours.",
    "Hold 3 hours at 1100. Shut the kiln down and rest 24 hours.",
    "Hold 3 hours at 1100. Switch off, and keep the lid closed for 24 hours.",
    "Rate | Temp | Hold | Notes\nFULL | 1100 | 3:00 | Then off\nWait 24 hours",
  )
  notes = "{to_peak}\n{rest}"
  expect program_for(notes) == growth and doubted(notes) == ["24 hours"]
}

test "a hold that may be a wait is kept, and doubted" {
  rest = each("Cool to 1100 and rest 3 hours before opening.", "Cool to 1100. Off. Stay 3 hours.")
  expect program_for(to_peak + rest) == growth and doubted(to_peak + rest) == ["3 hours"]
}

expect program_for(to_peak + "Cool to 1100. Off. Hold there, for 3 hours.") == growth

expect doubted(after_growth + "Wait 24 hours before opening at 100C.") == ["24 hours"]

test "a plain time is a hold, but hours of it at the peak need a look" {
  notes = "150C/hr to 1280C (8 hours). Cool fast to 1100C (3 hours)."
  expect program_for(notes) == "150°C/h to 1280°C, hold 8 h; full speed to 1100°C, hold 3 h"
  expect doubted(notes) == ["8 hours"]
}

// X stands for a temperature, and Y for a time.
table Timing | words: Str {
  bracketed  | "150C/hr to X (Y)"
  comma      | "150C/hr to X, Y"
  placed     | "Y at X, at 150C/hr"
  run_on     | "150C/hr to X Y hold 5 min"
  held       | "150C/hr to X, hold Y"
  held_there | "150C/hr to X and hold it there, Y"
  soaked     | "150C/hr to X with a Y soak"
  with_for   | "150C/hr to X for Y"
  row        | "150 X Y"
  wide_row   | "150C/hr | X | Y | looks good"
}

test "a hold is doubted just when it's over an hour and at the peak, whatever calls it one" {
  timing = each(Timing.all)
  for minutes in [10, 60, 61, 480] {
    for (degrees, is_peak) in [("1280C", true), ("2335F", true), ("1270C", false)] {
      step = timing.words.replace("X", degrees).replace("Y", "{minutes} min")
      for notes in ["100C/hr to 1280C.\n{step}", "{step}\n100C/hr to 1280C."] {
        is_doubted = is_peak and minutes > 60
        expect read_notes(notes).steps().any(it => it.hold == minutes)
        expect (notes, doubted(notes).has("{minutes} min")) == (notes, is_doubted)
      }
    }
  }
}

test "a hold of a whole day is kept, but with a warning" {
  notes = climb_and_soak + "Cool at 200F/hr to 1100. Hold 3 hours. Wait 24 hours. Open the kiln."
  expect outline(notes)[1..] == ["200°F/h to 1100°F hold 180!", "full to 1100°F hold 1440!"]
  expect doubted_wording(notes) == ["1100", "24 hours"]
  expect doubted_wording(climb_and_soak + "Soak the pots in vinegar for 24 hours.") == ["24 hours"]
}

// Y stands for a time.
const long_wordings: List<Text> = [
  "Hold Y", "Wait Y. Open the kiln", "Soak the pots for Y", "Hold Y [flexible] at 900C", "900C (Y)",
  "Hold Y total", "Hold about Y", "Off. Stay Y", "Hold Y, 900C", "\n9999 900 Y", "Candle Y at 90C",
]

type Length = Int where 660 <= it <= 5999

test "a hold is said to be long, or to be in doubt, just if it's over 12 hours" (drawn: Length) {
  for minutes in [720, 721, drawn] {
    (hours, rest) = (minutes / 60, minutes % 60)
    for time in ["{minutes} min", "{hours}:{rest.zero_pad(2)}", "{hours} hours and {rest} min"] {
      for wording in long_wordings {
        notes = after_growth + wording.replace("Y", time)
        usual =
          doubted_wording(after_growth + wording.replace("Y", "5 min")).filter(it => it == "5 min")
        expect (notes, read_notes(notes).steps().last()?.hold == minutes) == (notes, true)
        expect (notes, doubted_wording(notes).has(time)) == (notes, minutes > 720 or usual != [])
      }
    }
  }
}

test "so is one that has no unit, or is a range, or has a part of a minute" {
  (words, hold): (Str, Text) = each(
    ("Hold #", "13.00"),
    ("Hold #", "13.5"),
    ("Hold #", "800"),
    ("Hold #", "13-14 hours"),
    ("Hold #", "720.2 min"),
    ("Hold #", "12 hours, 1 minute"),
    ("Holds are in hours. Hold #", "13"),
    ("\nRate | Temp | Hold (h)\n90 | 900 | #", "24"),
  )
  expect doubted_wording(after_growth + words.replace("#", hold)) == [hold]
}

test "a hold doesn't land on an earlier temperature" {
  expect outline("100C/h to 1280\n1050 - 1 hour\n1000 (30 min)")[1..]
    == ["full to 1050°C hold 60!", "full to 1000°C hold 30!"]
  expect outline("100C/h to 1280, then 1050 or so, hold 1 hour") == ["100°C/h to 1280°C"]
}

import ./helpers { climb, climb_and_soak, doubted, outline, program_for }
import ./notes { read_notes, with_protection }

test "a hold goes with a temperature that's written after it" {
  hold = each(
    "Hold 3 hours around 1100C.",
    "Hold 3 hours at a temperature of 1100C.",
    "Hold for 3 hours once it reaches 1100.",
  )
  notes = "150C/h to 1280C. {hold}"
  expect program_for(notes) == "150°C/h to 1280°C; full speed to 1100°C, hold 3 h"
  expect doubted(notes) == []
}

test "a hold on the way down is at its own temperature, and one before going down isn't" {
  notes = "{climb}Hold 3 hours on the way down{each(",", "")} at 1100C."
  expect outline(notes) == ["150°C/h to 1280°C", "full to 1100°C hold 180!"]
  expect doubted(notes) == []
  before = climb + "Hold 10 min before going down fast to 1100C."
  expect outline(before) == ["150°C/h to 1280°C hold 10!", "full to 1100°C"]
  expect doubted(before) == []
}

// X stands for a temperature, and Y for a time. A hold that isn't at X is at the step before.
table Order    | words: Str                               | is_at_x: Bool {
  at           | "Hold Y at X"                            | true
  around       | "Hold Y around X"                        | true
  near         | "Soak for Y near X"                      | true
  on           | "Then Y on X"                            | true
  described    | "Hold Y at a temperature of X"           | true
  named        | "Hold Y at the growing temperature, X"   | true
  bracketed    | "Hold Y (X)"                             | true
  labeled      | "Hold Y: X"                              | true
  noun         | "Y hold, X"                              | true
  once         | "Hold for Y once it reaches X"           | true
  when         | "Soak Y when the kiln is down to X"      | true
  after        | "Hold Y after going at 90C/h to X"       | true
  when_first   | "When it reaches X, hold Y"              | true
  way_down     | "Hold Y on the way down at X"            | true
  way_comma    | "Hold Y on the way down, at X"           | true
  way_aside    | "Soak Y, on its way back down, around X" | true
  way_noun     | "A Y hold (on the way up) at X"          | true
  way_first    | "On the way down, hold Y at X"           | true
  way_onward   | "Hold Y on the way down to X"            | false
  way_rate     | "Hold Y on the way down at 90C/h to X"   | false
  onward       | "Hold Y, then X"                         | false
  joined       | "Hold Y and go to X"                     | false
  comma        | "Hold Y, cool to X"                      | false
  shorthand    | "Hold Y 90C/h X"                         | false
  arrow        | "Hold Y → X"                             | false
  before       | "Hold Y before going to X"               | false
  before_first | "Before going to X, hold Y"              | false
  after_which  | "Hold Y, after which go to X"            | false
  after_that   | "Hold Y after that go to X"              | false
  when_done    | "Hold Y, when that's over go to X"       | false
  rate_after   | "Hold Y, X at 90C/h"                     | false
}

type Growth = Int where 700 <= it <= 1200
type Stages = List<(Order, Growth)> where it.size <= 6

test "a hold is at the temperature that it's written for, before it or after" (stages: Stages) {
  var notes = "150C/h to 1280C", wanted = List<(Int, Int)>(), last = 1280
  for index, (order, degrees) in stages {
    // No two stages have the same time, so a hold shows which stage it came from.
    minutes = index + 1
    notes += ". " + order.words.replace("X", "{degrees}C").replace("Y", "{minutes} min")
    wanted.push((if order.is_at_x { degrees } else { last }, minutes))
    last = degrees
  }

  steps = read_notes(notes).steps()
  holds = steps.filter(it => it.hold > 0).map(it => (it.target.degrees, Int(it.hold)))
  expect (notes, holds) == (notes, wanted) and steps.last()?.target.degrees == last
}

test "a hold on the way down survives a temperature that's left out, and takes no other's" {
  expect outline(climb + "Never pass 1300. Hold 3 hours on the way down, at 1100C.")[1..]
    == ["full to 1100°C hold 180!"]
  expect outline(climb + "Hold 10 min, on the way down at 1100C hold 3 hours.")
    == ["150°C/h to 1280°C hold 10!", "full to 1100°C hold 180!"]
}

test "each hold in a list has the temperature beside it" {
  rest = each(
    "Hold 3 hours (1100C), then 1 hour (1050C)",
    "Hold 3 hours around 1100C, 1 hour around 1050C",
    "Temp 1100C, hold 3 hours, temp 1050C, hold 1 hour",
    "Cool to 1100C, hold 3 hours, 1050C for 1 hour",
  )
  expect outline("150C/h to 1280C. {rest}")[1..]
    == ["full to 1100°C hold 180!", "full to 1050°C hold 60!"]
}

test "a hold is left out if it follows a return to a temperature that has no number" {
  way = each("Return to the first temperature", "Go back to where it was", "Come back up")
  notes = "150C/h to 1280C. Dip to 1000C. {way} and hold 1 hour."
  expect outline(notes)[1..] == ["full to 1000°C"] and doubted(notes) == ["1 hour"]
}

expect outline("To 1280C at 90C/h. 20 min hold, 1100C")[1..] == ["full to 1100°C hold 20!"]

test "a hold is marked if only a comma or a dash joins it to the temperature after it" {
  (link, doubts): (Str, List<Text>) = each(
    (", 1100C", ["10 min"]),
    (" - 1100C", ["10 min"]),
    (": 1100C", []),
    (" (1100C)", []),
    (", then 1100C", []),
  )
  expect doubted("150C/h to 1280C. Hold 10 min{link}") == doubts
}

test "two holds that \"and\" joins aren't one" {
  expect outline(climb_and_soak + "Hold at 1100C for 2 hours and 30 minutes at 1050C.")[1..]
    == ["full to 1100°C hold 120!", "full to 1050°C hold 30!"]
  expect outline(climb_and_soak + "Hold 2 hours and 30 minutes at 1050C.")[1..]
    == ["full to 1050°C hold 150!"]
}

// X stands for a temperature, and Y for the hours.
table Lead  | words: Str                       | is_at_x: Bool {
  at_first  | "Hold at X for Y"                | true
  at_comma  | "At X, soak Y"                   | true
  move      | "Cool fast to X for Y"           | true
  move_and  | "Cool to X and hold Y"           | true
  timed     | "Cool to X over 1 hour, hold Y"  | true
  shorthand | "X Y"                            | true
  total     | "Hold at X for a total of Y"     | true
  no_place  | "Hold Y"                         | false
  numbered  | "\n3) Hold Y"                    | false
  sentence  | "Cool to X. Hold Y"              | false
  then      | "Cool to X, then hold Y"         | false
  taken     | "Hold 61 min at X and Y"         | false
  held      | "Cool to X, hold 61 min, soak Y" | false
  advice    | "Never go above X, and hold Y"   | false
}

type Hours = Int where 2 <= it <= 9
type Rest = Int where 11 <= it <= 59

test "hours and minutes are two holds just if each has a temperature, locked or not" (
  hours: Hours,
  rest: Rest,
  first: Growth,
  second: Growth,
) {
  for lead in Lead.all {
    for place in ["at {second}C", "at about {second}", "at a temperature of {second}C"] {
      // After a temperature that's left out, only a plain "at" saves a hold from being left out
      // too.
      if lead == :advice and place.contains("temperature") { continue }
      hold = lead.words.replace("X", "{first}C").replace("Y", "{hours} hours")
      notes = "150C/h to 1280C. {hold} and {rest} minutes {place}."
      wanted: List<(Int, Int)> = if lead.is_at_x {
        [(first, hours * 60), (second, rest)]
      } else {
        [(second, hours * 60 + rest)]
      }

      unlocked = read_notes(notes).noted
        .filter_map(it => it.tag)
        .map(it => with_protection(notes, it, false))
      for text in unlocked + [notes] {
        steps = read_notes(text).steps().filter(it => it.hold is not 0 | 61)
        expect (text, steps.map(it => (it.target.degrees, Int(it.hold)))) == (text, wanted)
      }
    }
  }
}

test "they're one time if the minutes have no temperature, or the hours are a ramp's" {
  (step, wanted): (Str, Text) = each(
    ("Hold at 1100C for 2 hours and 30 minutes at least.", "full to 1100°C hold 150!"),
    ("Go to 1100C for 2 hours and 30 minutes at that heat.", "full to 1100°C hold 150!"),
    ("Go to 1100C over 2 hours and 30 minutes at most.", "150 min to 1100°C"),
    ("Go to 1100C, which takes 2 hours and 30 minutes at best.", "150 min to 1100°C"),
  )
  expect outline("150C/h to 1280C. {step}")[1..] == [wanted]
}

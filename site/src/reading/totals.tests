import ./helpers { climb, doubted, outline, remarked, to_growth }
import ./notes { read_notes, with_protection }

test "a hold's only time is its own, even if it's called a total" {
  (sentence, step, doubts): (Str, Text, List<Text>) = each(
    ("Hold 3 hours total.", "full to 1100°C hold 180!", []),
    ("Hold for a total of 3 hours.", "full to 1100°C hold 180!", []),
    ("Hold 3 hours (14 hours total).", "full to 1100°C hold 180!", ["14 hours"]),
    ("Hold briefly, 9 hours total.", "full to 1100°C", ["Hold", "9 hours"]),
  )
  expect outline(to_growth + sentence)[1..] == [step] and doubted(to_growth + sentence) == doubts
}

// Y stands for a time.
const wordings: List<Text> = [
  "Hold Y.",
  "Soak for Y, then cool to 900C.",
  "Hold at 1050C for Y.",
  "Hold at 1050C (1922F) for Y.",
  "Hold Y at 1050C.",
  "Hold Y once it's down to 1050C.",
  "Hold Y, ideally near 1050C.",
  "Drop to 1050C and let it rest there for Y.",
  "Keep the temperature steady for Y.",
  "Leave it there Y.",
  "Then Y of soaking at 1050C.",
  "Switch off and wait Y.",
]

const totals: List<Text> = [
  "Y total", "Y in total", "a total of Y", "a total of about Y", "Y (total)",
]

type Time = Int where 1 <= it <= 720

test "calling a hold's only time a total changes nothing, locked or not" (minutes: Time) {
  time = "{minutes} minutes"
  for hold in wordings {
    plain = to_growth + hold.replace("Y", time)
    for total in totals {
      if total.has('(') and hold.contains("Y of") { continue }  // The bracket would part them.
      notes = to_growth + hold.replace("Y", total.replace("Y", time))
      expect (notes, outline(notes), doubted(notes)) == (notes, outline(plain), doubted(plain))
      for tag in read_notes(notes).noted.filter_map(it => it.tag) {
        unlocked = read_notes(with_protection(notes, tag, false))
        expect unlocked.steps().map(it => it.hold) == read_notes(plain).steps().map(it => it.hold)
      }
    }
  }
}

// Y stands for a total that isn't a hold's.
const others: List<Text> = [
  "Hold briefly, Y.",
  "Hold briefly (Y).",
  "Hold briefly - Y.",
  "Hold briefly — Y.",
  "Hold briefly. Y.",
  "Hold a few minutes. Y.",
  "Hold briefly and cool Y.",
  "Hold briefly so the firing takes Y.",
  "Hold 5 min for Y.",
  "Hold 5 Y.",
  "A 5 min hold Y.",
  "Y hold 5 min.",
  "Y soak, 5 min.",
  "No hold Y.",
  "With the holds Y.",
  "Y including the hold.",
]

test "any other total is left out and marked" {
  notes = to_growth + each(others).replace("Y", each(totals).replace("Y", "9 hours"))
  expect read_notes(notes).steps().all(it => it.hold <= 10) and doubted(notes).has("9 hours")
}

test "a total that may sum up the holds before it is a hold with a warning" {
  total = each("Total hold time: 3 hours.", "3 hours total soak.")
  expect outline(to_growth + total)[1..] == ["full to 1100°C hold 180!"]
  expect doubted(to_growth + total) == []
  expect doubted(to_growth + "Hold 3 hours. Cool to 900C. " + total) == ["3 hours"]
}

test "a rough time and a total each have their own reach to a word for holding" {
  (sentence, is_hold): (Str, Bool) = each(
    ("Keep it there about 3 hours.", true),
    ("Keep it there 3 hours total.", true),
    ("Keep it glowing for a total of 3 hours.", true),
    ("Soak, about 3 hours.", true),
    ("Keep it glowing about 3 hours.", false),
    ("Keep it glowing 3 hours total.", false),
    ("Soak, 3 hours total.", false),
  )
  notes = "{climb}Cool fast to 1100C. {sentence}"
  expect outline(notes)[1..]
    == [if is_hold { "full to 1100°C hold 180!" } else { "full to 1100°C" }]
  expect if is_hold { doubted(notes) == [] } else { remarked(notes).has((:estimate, "3 hours")) }
}

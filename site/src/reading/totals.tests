import ./helpers { doubted, outline }

const to_growth = "150C/hr to 1280C, hold 10 min. Cool fast to 1100C. "

test "a hold's only time is its own, even if it's called a total" {
  (sentence, step, doubts): (Str, Text, List<Text>) = each(
    ("Hold 3 hours total.", "full to 1100°C hold 180!", []),
    ("Hold for a total of 3 hours.", "full to 1100°C hold 180!", []),
    ("Hold 3 hours (14 hours total).", "full to 1100°C hold 180!", ["14 hours"]),
    ("Hold briefly, 9 hours total.", "full to 1100°C", ["9 hours"]),
  )
  expect outline(to_growth + sentence)[1..] == [step] and doubted(to_growth + sentence) == doubts
}

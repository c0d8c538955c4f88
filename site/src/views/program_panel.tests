import test_tabs { css }
import ./helpers {
  enter, open_limited, open_spread, open_with, ring_notes, sample_notes, segments_shown,
  short_notes, table_rows,
}

with test_tabs

test "the program is listed with its times, and the kiln's lag" {
  tab = open_with(sample_notes)
  expect table_rows(tab) == [
    "1 | 100°C/h | 600°C | – | 5 h 48 min",
    "2 | 200°C/h | 1235°C | 10 min | 10 h 14 min",
    "3 | full speed | 1100°C | 2 h | 12 h 38 min",
    "4 | 100°C/h | 1000°C | – | 13 h 38 min",
    "5 | 100°C/h | 1050°C | 45 min | 14 h 53 min",
  ]
  expect tab.texts(css(".segments .protected")) == ["10 min", "2 h", "45 min"]
  expect tab.texts(css(".falls")) == ["full speed", "100°C/h"]
  expect tab.texts(css(".compromises li")) == ["None. The whole schedule fits."]
  expect tab.texts(css(".lags li")) == [
    "Segment 2. It asks for 200°C/h, but from 600°C to 1235°C your kiln heats as slowly as 85°C/h. That adds 1 h 5 min.",
  ]
}

test "in Fahrenheit, temperatures shift and rates only stretch" {
  tab = open_with(sample_notes)
  tab.click("°F")
  expect table_rows(tab)[..2]
    == ["1 | 180°F/h | 1112°F | – | 5 h 48 min", "2 | 360°F/h | 2255°F | 10 min | 10 h 14 min"]
}

test "as memory shrinks there are compromises, then a refusal, which unlocking a hold lifts" {
  tab = open_with(sample_notes)
  enter(tab, "segments", "3")
  expect table_rows(tab).size == 3
  expect tab.texts(css(".compromises li")) == [
    "Segment 1. One ramp at 100°C/h goes from 20°C to 1235°C, in place of 100°C/h to 600°C, then 200°C/h to 1235°C. It takes 2 h 14 min more.",
    "Segment 3. One ramp at 100°C/h goes from 1100°C to 1050°C, in place of 100°C/h to 1000°C, then 100°C/h to 1050°C. The kiln no longer turns back at 1000°C, so a ring may be lost. It takes 1 h less.",
  ]

  tab.click("One segment fewer")
  expect table_rows(tab) == []
  expect tab.has_text(css(".no-program"), "need 3 segments, and the controller has 2. Unlock")

  tab.click("45 min at 1050°C")
  expect table_rows(tab).size == 2
  expect tab.has_text(css(".compromises"), "The ending. The kiln switches off at 1100°C")
  expect tab.has_text(css(".compromises"), "The 45 min hold at 1050°C is left out.")
}

test "a segment count that makes no sense changes nothing" {
  tab = open_with(sample_notes)
  for nonsense in ["0", "33", "", "two"] {
    enter(tab, "segments", nonsense)
    expect table_rows(tab).size == 5
  }

  tab.reload()
  expect tab.value("segments") == "8"
}

test "there's no program for empty notes, or for notes with a mistake" {
  tab = open_with("100C/h to 900, then 60/h to 2345")
  expect tab.is_visible("The notes need a fix") and table_rows(tab) == []
  tab.click("Clear")
  expect tab.is_visible("The kiln is cold") and tab.is_focused("Firing notes")
}

test "a compromise that hurries cold pots carries a warning" {
  tab = open_with("60C/h to 95, hold 1 hour. 60/h to 1200.")
  enter(tab, "segments", "1")
  expect tab.has_text(css(".compromises .risky"), "below 600°C it's faster than the notes")
}

test "a ramp that can't be given its time is listed as a compromise" {
  (step, compromise): (Str, Text) = each(
    (
      "Go to 1100 over 3 hours.",
      "Step 3. It's to take 3 h, but the kiln is already at 1100°C, so it takes no time. If that's a hold, write “hold” before the time.",
    ),
    (
      "Drop to 900 in 1 min.",
      "Step 3. Its pace to 900°C (over 1 min) is too fast to key in, so it runs at full speed.",
    ),
    (
      "Cool to 1090 over 7 hours.",
      "Step 3. It's to reach 1090°C in 7 h, but the nearest rate is 1°C/h, which takes 10 h.",
    ),
  )
  tab = open_with("150C/h to 1280. Crash to 1100. {step}")
  expect tab.texts(css(".compromises li")) == [compromise]
  tab.click("Entry card")
  expect tab.texts(css(".compromises li")) == [compromise]
}

type Distance = Int where 0 <= it <= 40
type Time = Int where 10 <= it <= 900

test "the whole schedule is said to fit just if a ramp takes its time, to within a tenth" (
  distance: Distance,
  minutes: Time,
) {
  tab = open_with("Go fast to 1100C. Go to {1100 - distance} over {minutes} min.")
  speeds = tab.texts(css(".segments .speed"))
  rate = speeds[speeds.size - 1].cut_text("°").0.to_float()
  taken = rate.map(it => F64(distance) * 60.0 / it) else 0.0
  is_on_time = (taken - F64(minutes)).abs() <= F64(minutes) / 10.0 + 1e-9
  expect tab.is_visible("None. The whole schedule fits.") == is_on_time
}

test "or if a rate can be keyed in" {
  (step, fits) = each(
    ("999/h to 600", true),
    ("1000/h to 600", false),
    ("Go to 600 in 31 min", true),
    ("Go to 600 in 30 min", false),
    ("Crash to 600", true),
  )
  tab = open_with("Go fast to 1100C. {step}")
  tab.click("Arrow keys")
  expect tab.is_visible("None. The whole schedule fits.") == fits
}

test "each program has a table, whose segments count from 1 while the times run on" {
  tab = open_spread(ring_notes, 2, 8, "By hand")
  expect tab.texts(css(".programs h3")) == ["Program 1", "Program 2"]
  rows = table_rows(tab)
  expect rows.map(it => it.cut(' ').0).join(" ") == "1 2 3 4 5 6 1 2 3 4 5 6 7"
  expect rows[5..7]
    == ["6 | 120°C/h | 1080°C | 1 h | 15 h 59 min", "1 | full speed | 940°C | – | 16 h 43 min"]
  expect rows[12] == "7 | 60°C/h | 800°C | – | 24 h 47 min"
  expect tab.count(css(".falls")) == 6
  expect tab.texts(css(".compromises li")) == ["None. The whole schedule fits."]
}

test "a schedule that fits in one program doesn't name it" {
  tab = open_spread(ring_notes, 4, 13, each("Linked", "By hand"))
  expect table_rows(tab).size == 13 and tab.count(css(".programs h3")) == 0
  expect tab.texts(css(".lags b")) == ["Segment 2."]
}

test "the lags and the compromises say which program they're in" {
  tab = open_spread(ring_notes, 2, 6, "By hand")
  expect tab.texts(css(".lags b")) == ["Program 1, segment 2."]
  expect tab.texts(css(".compromises b")) == ["The ending of program 2."]

  tab.click("One segment fewer")
  expect tab.texts(css(".compromises b"))
    == ["Program 1, segment 2.", "Program 2, segment 5.", "The ending of program 2."]
  expect tab.has_text(css(".compromises"), "no longer turns back at 960°C")

  tab.type(
    "Firing notes",
    "150C/h to 1280. 1000/h to 1100, hold 1 hour. 500/h to 1200, hold 5 min. Cool fast to 900.",
  )
  enter(tab, "segments", "1")
  for target in ["3 programs", "Linked", "Arrow keys"] { tab.click(target) }
  expect tab.texts(css(".lags b")) == ["Program 1, segment 1.", "Program 3, segment 1."]
  expect tab.texts(css(".compromises b")) == ["Step 2, in program 2.", "The ending of program 3."]
}

test "each step above the limit is lowered to it, and listed" {
  tab = open_limited(
    "150C/hr to 1200C. 150C/hr to 1270C. 60C/hr to 1290C. Cool fast to 1100C, hold 2 hours.",
    "1250",
  )
  expect segments_shown(tab) == ["150°C/h | 1250°C | –", "full speed | 1100°C | 2 h"]
  expect tab.texts(css(".compromises li")) == [
    "Step 2. It's lowered from 1270°C to your kiln's limit of 1250°C.",
    "Step 3. It's lowered from 1290°C to your kiln's limit of 1250°C.",
  ]
}

test "a timed ramp to or from a lowered step keeps its time" {
  tab = open_with(
    "150C/hr to 1160C. Go to 1280C over 2 hours. Cool to 1100C over 1 hour, hold 3 hours."
  )
  expect tab.texts(css(".figures dd"))[..2] == ["1280°C", "13 h 48 min"]
  enter(tab, "Limit", "1260")
  expect tab.texts(css(".figures dd"))[..2] == ["1260°C", "13 h 48 min"]
  expect segments_shown(tab)
    == ["150°C/h | 1160°C | –", "50°C/h | 1260°C | –", "160°C/h | 1100°C | 3 h"]
}

test "a change still counts from the temperature in the notes" {
  tab = open_limited("150C/hr to 1280C. Drop 180 degrees at 200C/hr, hold 1 hour.", "1250")
  expect segments_shown(tab) == ["150°C/h | 1250°C | –", "200°C/h | 1100°C | 1 h"]
}

test "a lowered step keeps its hold" {
  tab = open_limited(
    "150C/hr to 1265C, hold 15 min. 60C/hr to 1280C. Cool fast to 1100C, hold 2 hours.",
    "1260",
  )
  expect segments_shown(tab) == ["150°C/h | 1260°C | 15 min", "full speed | 1100°C | 2 h"]
}

test "a limit a degree below the peak lowers it, and one at the peak or none doesn't" {
  tab = open_limited(short_notes, "1279")
  expect segments_shown(tab)[1] == "150°C/h | 1279°C | –"
  enter(tab, "Limit", each("1280", "", " "))
  expect table_rows(tab)[1..]
    == ["2 | 150°C/h | 1280°C | – | 11 h 9 min", "3 | full speed | 1100°C | 2 h | 13 h 40 min"]
  expect tab.texts(css(".compromises li")) == ["None. The whole schedule fits."]
}

test "a timed ramp that the limit leaves no distance is listed, and isn't taken for a hold" {
  tab = open_limited("150C/hr to 1260C. Go to 1280C over 1 hour. Cool fast to 1100C.", "1260")
  expect segments_shown(tab) == ["150°C/h | 1260°C | –", "full speed | 1100°C | –"]
  expect tab.texts(css(".compromises li")) == [
    "Step 2. It's lowered from 1280°C to your kiln's limit of 1260°C.",
    "Step 2. It's to take 1 h, but both its ends are now at the limit of 1260°C, so it takes no time.",
  ]
}

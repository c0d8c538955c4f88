import test_tabs { css }
import ./helpers {
  enter, open_limited, open_spread, open_with, ring_notes, sample_notes, table_rows,
}

with test_tabs

test "each stage shows its schedule, and what it changed" {
  tab = open_with(sample_notes)
  enter(tab, "segments", "3")
  tab.click("Step by step")
  expect table_rows(tab) == [
    "1 | 100°C/h | 300°C | – | ",
    "2 | 100°C/h | 600°C | – | ",
    "3 | 360°F/h | 2255°F | 10 min | ",
    "4 | full speed | 1100°C | 2 h | ",
    "5 | over 1 h | 1000°C | – | ",
    "6 | 100°C/h | 1050°C | 45 min | ",
  ]

  for (stage, changed) in [
    ("One scale", "3 | 200°C/h | 1235°C | 10 min | was 360°F/h to 2255°F"),
    ("Rates", "5 | 100°C/h | 1000°C | – | was over 1 h"),
    ("Merge", "1 | 100°C/h | 600°C | – | joins steps 1–2"),
    ("Lag", "2 | 200°C/h | 1235°C | 10 min | takes 1 h 5 min longer"),
  ] {
    tab.click(stage)
    expect table_rows(tab).filter(row => not row.ends_with("| ")) == [changed]
  }

  tab.click("Fit")
  expect table_rows(tab) == [
    "1 | 100°C/h | 1235°C | 10 min | replaces 2 segments",
    "2 | full speed | 1100°C | 2 h | ",
    "3 | 100°C/h | 1050°C | 45 min | replaces 2 segments",
  ]
}

test "from merging on, segments are listed under the program that they end up in" {
  tab = open_spread(ring_notes, 2, 6, "Linked")
  tab.click("Step by step")
  for (stage, titles, numbers) in [
    ("Rates", 0, "1 2 3 4 5 6 7 8 9 10 11 12 13"),
    ("Merge", 2, "1 2 3 4 5 6 7 1 2 3 4 5 6"),
    ("Lag", 2, "1 2 3 4 5 6 7 1 2 3 4 5 6"),
    ("Fit", 2, "1 2 3 4 5 6 1 2 3 4 5 6"),
  ] {
    tab.click(stage)
    expect tab.count(css(".working h3")) == titles
    expect table_rows(tab).map(it => it.cut(' ').0).join(" ") == numbers
  }

  expect table_rows(tab)[1] == "2 | 150°C/h | 1280°C | 10 min | replaces 2 segments"
}

test "steps are lowered in a stage of their own, before they're given rates" {
  tab = open_limited("150C/hr to 1160C. Go to 2354F over 2 hours. 60C/hr to 1270C.", "1260")
  tab.click("Step by step")
  for (stage, second, third, falls) in [
    ("Read", "over 2 h | 2354°F | – | ", "60°C/h | 1270°C | – | ", 1),
    ("One scale", "over 2 h | 1290°C | – | was 2354°F", "60°C/h | 1270°C | – | ", 1),
    ("Lower", "over 2 h | 1260°C | – | was 1290°C", "60°C/h | 1260°C | – | was 1270°C", 0),
    ("Rates", "50°C/h | 1260°C | – | was over 2 h", "60°C/h | 1260°C | – | ", 0),
  ] {
    tab.click(stage)
    expect table_rows(tab) == ["1 | 150°C/h | 1160°C | – | ", "2 | {second}", "3 | {third}"]
    expect tab.count(css(".falls")) == falls
  }
}

test "Fit says when the ending was dropped, and only then" {
  tab = open_with("150C/h to 1280, hold 10 min. Cool fast to 1180.")
  for target in ["Step by step", "Fit"] { tab.click(target) }
  expect tab.count(css(".ending")) == 0

  enter(tab, "segments", "1")
  expect tab.texts(css(".ending")) == [
    "The ending was dropped. The kiln switches off at 1280°C, in place of full speed to 1180°C. It takes the same time.",
  ]

  tab.click("Merge")
  expect tab.count(css(".ending")) == 0

  // Here it's a segment before the end that's lost.
  tab.type("Firing notes", "100C/h to 600. 150C/h to 1280, hold 10 min.")
  tab.click("Fit")
  expect table_rows(tab).size == 1 and tab.count(css(".ending")) == 0
}

import test_tabs { BrowserTab, css }
import ./helpers { enter, open_limited, open_spread, ring_notes, segments_shown, table_rows }

with test_tabs

fn advice(tab: BrowserTab) -> Text { tab.texts(css(".whole-run")).join(" ") }

test "one program loses what it always did, and the page says how many would lose nothing" {
  tab = open_spread(ring_notes, 1, 8, each("By hand", "Linked"))
  expect table_rows(tab, last: 3) == [
    "1 | 100°C/h | 1280°C | 10 min",
    "2 | full speed | 1100°C | 2 h",
    "3 | full speed | 1000°C | –",
    "4 | 120°C/h | 1080°C | 1 h",
    "5 | full speed | 940°C | –",
    "6 | 120°C/h | 1060°C | 45 min",
    "7 | full speed | 1040°C | 30 min",
    "8 | full speed | 1020°C | 20 min",
  ]
  expect tab.texts(css(".shortfall"))
    == ["Of 13 segments, 8 fit. 2 programs would run it whole, linked or by hand."]

  enter(tab, "segments", "3")
  expect tab.is_visible("This won't fit")
  expect advice(tab) == "Even four programs wouldn't run it whole, linked or by hand."
}

test "there's no advice once nothing is lost" {
  tab = open_spread(ring_notes, 2, 6, "By hand")
  expect advice(tab) == "3 programs would run it whole, linked or by hand."
  tab.click("3 programs")
  expect advice(tab) == ""
}

test "it can take more programs by hand" {
  notes = "100C/h to 1280. Crash to 1100, hold 1 hour. 60/h to 1000, hold 1 hour. Crash to 900, hold 1 hour."
  expect advice(open_spread(notes, 1, 2, "Linked"))
    == "2 linked programs would run it whole. By hand, it would take 3."
}

test "a refusal blames the falls just if linking would have worked" {
  tab = open_spread(ring_notes, 2, 3, "By hand")
  expect tab.has_text(css(".no-program"), "lacks falls in the right places")
  expect advice(tab) == "Even four programs wouldn't run it whole, linked or by hand."

  tab.click("One segment fewer")
  expect not tab.has_text(css(".no-program"), "lacks falls")
  expect tab.has_text(css(".no-program"), "need 6 segments, and your 2 programs have 4 in all.")
}

fn with_drop(drop: Str) -> BrowserTab {
  notes = "100C/hr to 1280C, hold 10 min. Cool at 60C/hr to 1100C, hold 1 hour. "
    + "{drop}, hold 1 hour. Cool at 60C/hr to 1000C, hold 1 hour."
  open_spread(notes, 2, 2, "By hand")
}

test "a drop at the kiln's own rate can be started by hand" {
  tab = with_drop("Cool at 260C/hr to 1050C")
  tab.click("Entry card")
  expect tab.texts(css(".opening .value")) == ["2", "2"]
  expect tab.texts(css(".hand-over b")).last() == "12 min"
}

test "a slower or a shorter one can't" {
  tab = with_drop(each("Cool at 259C/hr to 1050C", "Cool fast to 1070C"))
  expect tab.has_text(css(".no-program"), "lacks falls in the right places")
  expect advice(tab) == "2 linked programs would run it whole. By hand, even four wouldn't."
}

test "a last drop with no hold is listed as a compromise" {
  notes = "100C/hr to 600C. 150C/hr to 1280C, hold 10 min. Cool fast to 800C."
  tab = open_spread(notes, 2, 2, "By hand")
  expect tab.texts(css(".segments .speed")) == ["100°C/h", "150°C/h"]
  expect tab.texts(css(".compromises b")) == ["The ending."]
}

test "a protected hold above the limit is refused by name, and lowered once it's unlocked" {
  tab = open_limited("150C/hr to 2336F, hold 10 min. Cool fast to 1100C, hold 2 hours.", "1260")
  expect tab.is_visible("A protected hold is above your kiln's limit") and table_rows(tab) == []
  expect tab.has_text(css(".no-program"), "can't be lowered to 1260°C") and advice(tab) == ""
  expect tab.texts(css(".too-hot")) == ["Unlock 10 min at 2336°F"]

  tab.click("10 min at 2336°F")
  expect segments_shown(tab) == ["150°C/h | 1260°C | 10 min", "full speed | 1100°C | 2 h"]
  expect tab.texts(css(".compromises li"))
    == ["Step 1. It's lowered from 1280°C to your kiln's limit of 1260°C."]
}

test "each such hold is named, and no other" {
  expect open_limited(ring_notes, "1080").texts(css(".too-hot"))
    == ["Unlock 10 min at 1280°C and 2 h at 1100°C"]
}

test "a refusal says so if the limit has added a visit to the peak" {
  tab = open_spread("150C/hr to 1280C. Cool fast to 1100C. 100C/hr to 1270C.", 1, 1, "Linked")
  expect table_rows(tab).size == 1
  enter(tab, "Limit", "1260")
  expect tab.has_text(css(".no-program"), "need 2 segments, and the controller has 1.")
  expect tab.has_text(css(".no-program"), "Your kiln's limit makes 1260°C the peak")
}

test "or taken away a fall" {
  tab = open_spread("150C/hr to 1280C. Cool fast to 1200C, hold 1 hour.", 2, 1, "By hand")
  expect table_rows(tab).size == 2
  enter(tab, "Limit", "1260")
  expect tab.has_text(css(".no-program"), "lacks falls in the right places")
  expect tab.has_text(css(".no-program"), "Your kiln's limit makes 1260°C the peak")
}

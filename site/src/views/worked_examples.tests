// Each of these follows one set of notes the whole way to the card.
import test_tabs { BrowserTab, css }
import ./helpers { enter, open_limited, open_with, table_rows }

with test_tabs

fn keyed_values(tab: BrowserTab) -> List<Text> {
  tab.texts(css(".entry-card li .value")).chunks(3).map(it => it.join(", "))
}

fn marked_on_card(tab: BrowserTab) -> List<Text> { tab.texts(css(".entry-card .remarks b")) }

test "the example in README.md runs as shown" {
  tab = open_with(
    "100C/hr to 600C. Fire to 2350F in 5 hours, hold 10 min. Cool fast to 1100C, hold 3 hours. "
      + "Lower the heat by 90F at 100F/hr and hold three-quarters of an hour."
  )
  tab.click("Entry card")
  expect tab.texts(css(".entry-card h2")) == ["To 1287°C, about 16 h 50 min in all"]
  expect keyed_values(tab)
    == ["100, 600, 0.00", "137, 1287, 0.10", "9999, 1100, 3.00", "56, 1050, 0.45"]
  expect tab.texts(css(".protected .value")) == ["0.10", "3.00", "0.45"]
  expect marked_on_card(tab) == []
}

test "in °F, a drop in °C is followed, and one that isn't plain is left out with its hold" {
  tab = open_with(
    "270F/hr to 2300F, hold 15 min. Lower the heat by 100C at 200C/hr, hold two and a half hours. "
      + "Let the heat fade by 50 degrees and hold 1 hour."
  )
  tab.click("°F")
  tab.click("Entry card")
  expect keyed_values(tab) == ["270, 2300, 0.15", "360, 2120, 2.30"]
  expect marked_on_card(tab) == ["“50 degrees”", "“1 hour”"]
}

test "a title, a table and prose give holds that merge once they're unlocked" {
  start = "Fire to cone 10.\nRate (°C/h) | Temp (°C) | Hold (min)\n150 | 1280 | 10\n"
  tab = open_with(
    start + "Cool fast to 1100C, hold 2 hours, 30 minutes. A 5 hour hold gives bigger crystals."
  )
  expect table_rows(tab, first: 3, last: 3) == ["10 min", "2 h 30 min", "5 h"]

  tab.click("2 h 30 min at 1100°C")
  tab.click("5 h at 1100°C")
  expect tab.value("Firing notes")
    == start
      + "Cool fast to 1100C, hold 2 hours, 30 minutes [flexible]. "
      + "A 5 hour [flexible] hold gives bigger crystals."
  tab.click("Entry card")
  expect keyed_values(tab) == ["150, 1280, 0.10", "9999, 1100, 7.30"]
  expect marked_on_card(tab) == ["“cone 10”", "“5 hour”"]
}

test "a hold is listed once for each doubt about it" {
  tab = open_with("150C/hr to 1280C, hold 10 min. Hold 13 hours.")
  tab.click("Entry card")
  expect keyed_values(tab).size == 2
  expect marked_on_card(tab) == ["“13 hours”", "“13 hours”", "“13 hours”"]
  doubts = tab.texts(css(".entry-card .remarks li"))
  for at, words in ["more than 12 hours", "straight after one", "a hold at the peak"] {
    expect doubts[at].contains(words)
  }
}

test "a schedule is refused as too hot before it's refused as too long" {
  tab = open_limited(
    "150C/hr to 1280C, hold 10 min. Cool fast to 1100C, hold 2 hours. "
      + "Cool fast to 1000C, hold 1 hour.",
    "1260",
  )
  enter(tab, "segments", "2")
  expect tab.texts(css(".no-program h2")) == ["A protected hold is above your kiln's limit"]

  tab.click("10 min at 1280°C")
  expect tab.texts(css(".no-program h2")) == ["This won't fit"]
  expect tab.has_text(css(".no-program"), "need 3 segments")

  tab.click("2 programs")
  tab.click("Entry card")
  expect tab.texts(css(".opening .value")) == ["1", "2"]
  expect tab.texts(css(".hand-over b")) == ["9 h 9 min", "1260°C", "1100°C", "28 min"]
}

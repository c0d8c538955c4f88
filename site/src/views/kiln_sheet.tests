import test_tabs { BrowserTab, css }
import ./helpers { enter, open_limited, open_with, segments_shown, short_notes }

with test_tabs

fn band_shown(tab: BrowserTab, number: Int) -> List<Text> {
  ["Top of", "Heating in", "Cooling in"].map(it => tab.value("{it} range {number}"))
}

test "measured rates change the prediction, and are kept" {
  tab = open_with("290C/h to 600, 100/h to 400")
  expect tab.is_visible("These are sample figures.")
  enter(tab, "Heating in range 1", "145")
  enter(tab, "Cooling in range 1", "40")
  tab.reload()
  expect not tab.is_visible("These are sample figures.")
  expect tab.texts(css(".figures dd")) == ["600°C", "9 h", "5 h", "2 of 8"]
  expect tab.has_text(
    css(".lags"),
    "from 600°C to 400°C your kiln cools as slowly as 40°C/h. That adds 3 h.",
  )
}

test "switching scales converts the measurements, and switching back restores them" {
  tab = open_with("290C/h to 600")
  tab.click("°F")
  expect band_shown(tab, 1) == ["1112", "576", "99"]

  // This is left half entered, so it's the click on the other scale that stores it.
  tab.type("Heating in range 1", "100")
  tab.click("°C")
  expect band_shown(tab, 1) == ["600", "56", "55"]
  tab.click("°F")
  expect band_shown(tab, 1) == ["1112", "100", "99"]
}

test "a measurement that makes no sense is turned down, with the reason" {
  tab = open_with("290C/h to 600")
  for (field, text, reason) in [
    ("Cooling in range 1", "0", "A rate has to be from 1 to 9999 degrees an hour."),
    ("Top of range 1", "2000", "A range has to end from 20 to 1400°C."),
    ("Top of range 1", "1000", "Two ranges can't end at the same temperature."),
  ] {
    enter(tab, field, text)
    expect tab.is_visible(reason) and band_shown(tab, 1) == ["600", "320", "55"]
  }
}

test "ranges come and go, and a peak beyond them gets a warning" {
  tab = open_with("50C/h to 1200")
  expect tab.texts(css(".lags li")) == ["Nowhere. It keeps up with every rate."]
  tab.click("°F")
  expect tab.texts(css(".lags li")) == ["Nowhere. It keeps up with every rate."]
  tab.click("°C")
  for _ in 0..3 { tab.click("Remove range 2") }
  expect tab.is_disabled("Remove range 1")
  expect tab.has_text(css(".lags"), "Your kiln's rates stop at 600°C.")
  tab.click("Add a range")
  expect band_shown(tab, 1) == ["300", "320", "55"]
}

test "measurements can be brought back after a sample has replaced them" {
  tab = open_with("50C/h to 1200")
  enter(tab, "Heating in range 1", "145")
  tab.click("Start from")
  tab.click("Worn elements")
  expect band_shown(tab, 1) == ["600", "240", "50"]
  tab.click("Undo")
  expect band_shown(tab, 1) == ["600", "145", "55"]
}

test "a measured range that's removed can be brought back" {
  tab = open_with("50C/h to 1200")
  enter(tab, "Heating in range 1", "145")
  tab.click("Remove range 1")
  expect tab.is_visible("Undo")
  tab.click("Undo")
  expect band_shown(tab, 1) == ["600", "145", "55"] and not tab.is_visible("Undo")
}

test "after a range's top is raised past the next, Tab still goes to that range's rate" {
  tab = open_with("50C/h to 1200")
  tab.type("Top of range 2", "1200")
  tab.press("tab")
  expect band_shown(tab, 3) == ["1200", "190", "140"] and tab.is_focused("Heating in range 3")
}

test "wherever a new top puts a range, the focus goes with it" {
  (number, heating) = each((1, "320"), (2, "190"), (3, "130"), (4, "85"))
  (top, place) = each((500, 1), (800, 2), (1100, 3), (1200, 4), (1350, 5))
  tab = open_with("50C/h to 1200")
  tab.type("Top of range {number}", "{top}")
  tab.press("tab")

  // `place` counts the range's old row, which has gone.
  field = "Heating in range {if place > number { place - 1 } else { place }}"
  expect tab.is_focused(field) and tab.value(field) == heating
}

test "but not if the top was left by a click elsewhere" {
  tab = open_with("50C/h to 1200")
  tab.type("Top of range 2", "1200")
  tab.click("Firing notes")
  expect band_shown(tab, 3)[0] == "1200" and tab.is_focused("Firing notes")
}

fn peak_shown(tab: BrowserTab) -> Text { tab.texts(css(".figures dd"))[0] }

test "the limit is kept as typed, and rounded down in the other scale" {
  tab = open_limited(short_notes, "1262")
  tab.click("°F")
  expect tab.value("Limit") == "2303"
  expect segments_shown(tab)
    == ["180°F/h | 1112°F | –", "270°F/h | 2303°F | –", "full speed | 2012°F | 2 h"]
  tab.click("°C")
  expect tab.value("Limit") == "1262" and peak_shown(tab) == "1262°C"

  tab.click("°F")
  enter(tab, "Limit", "2301")
  tab.click("°C")
  expect tab.value("Limit") == "1260" and peak_shown(tab) == "1260°C"
  tab.click("°F")
  expect tab.value("Limit") == "2301" and peak_shown(tab) == "2301°F"
}

test "a limit that makes no sense is turned down with the range, and the old one stays" {
  tab = open_limited(short_notes, "1260")
  enter(tab, "Limit", each("599", "1401", "1250.5", "hot"))
  expect tab.is_visible("A limit has to be whole degrees from 600°C to 1400°C, or blank.")
  expect tab.value("Limit") == "1260" and peak_shown(tab) == "1260°C"

  tab.click("°F")
  enter(tab, "Limit", "1111")
  expect tab.is_visible("A limit has to be whole degrees from 1112°F to 2552°F, or blank.")
  expect tab.value("Limit") == "2300"
}

test "both ends of the range are taken" {
  limit = each("600", "1400")
  tab = open_limited(short_notes, limit)
  tab.reload()
  expect tab.value("Limit") == limit
}

test "the limit outlasts Start from, Undo and a reload" {
  tab = open_limited(short_notes, "1250")
  expect tab.is_visible("These are sample figures.")
  enter(tab, "Heating in range 1", "145")
  tab.click("Start from")
  tab.click("Worn elements")
  expect tab.value("Limit") == "1250"

  enter(tab, "Limit", "1260")
  tab.click("Undo")
  expect tab.value("Heating in range 1") == "145" and tab.value("Limit") == "1260"
  tab.reload()
  expect tab.value("Limit") == "1260" and peak_shown(tab) == "1260°C"
}

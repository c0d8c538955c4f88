import test_tabs { css, open_tab }
import ./views/helpers { enter, open_spread, ring_notes }

with test_tabs

test "nothing is cut off on a phone" {
  tab = open_tab("/")
  tab.resize(390, 800)
  for box in ["html", ".bands", ".segments"] { expect not tab.overflows_horizontally(css(box)) }
  for report in ["Step by step", "Entry card"] {
    tab.click(report)
    expect not tab.overflows_horizontally(css("html"))
  }
}

test "nor with four programs" {
  tab = open_spread(ring_notes, 4, 4, "By hand")
  tab.resize(390, 800)
  for report in ["Program", "Step by step", "Entry card"] {
    tab.click(report)
    expect not tab.overflows_horizontally(css("html"))
  }
}

test "a saved kiln that has no ranges gives way to the sample" {
  tab = open_tab("/")
  tab.store(:local, "firing", `{"kiln": {"bands": []}}`)
  tab.reload()
  expect tab.is_visible("These are sample figures.") and tab.is_visible("8 of 8")
}

test "random clicking and typing breaks nothing" {
  set_time_limit(120s)
  open_tab("/").run_random_steps(150)
}

test "the longest schedule is fitted, and a long paste that isn't one is survived" {
  set_time_limit(120s)
  tab = open_tab("/")
  stairs = List.filled_by(59, i => "{50 + i}/h to {1200 - 10 * i}, hold 5 min [flexible].")
  tab.click("Clear")
  tab.paste("Firing notes", "150C/h to 1280. {stairs.join("\n")}")
  expect tab.is_visible("8 of 8")
  tab.click("Step by step")
  expect tab.count(css(".segments tbody tr")) == 60

  tab.click("Clear")
  tab.paste("Firing notes", "hold 25 of frit 3110, ".repeat(500))
  expect tab.is_visible("The kiln is cold") and tab.count(css(".remarks li")) == 13
}

test "the longest schedule is cut, though every segment after the first is a fall" {
  set_time_limit(120s)
  targets = List.filled_by(59, i => if i < 10 { 1200 - 70 * i } else { 660 - 10 * i })
  falls = targets.map(it => "Cool fast to {it}C, hold 5 min [flexible].")
  tab = open_spread("150C/h to 1280. {falls.join("\n")}", 3, 16, "By hand")
  expect tab.is_visible("16 + 16 + 16")
  expect tab.is_visible("4 programs would run it whole, linked or by hand.")
  tab.click("4 programs")
  expect tab.is_visible("16 + 16 + 16 + 12")
}

test "the longest schedule is lowered, though every step is above the limit" {
  set_time_limit(120s)
  steps = List.filled_by(60, i => "150C/h to {1400 - 10 * i}C, hold 5 min [flexible].")
  tab = open_spread(steps.join("\n"), 4, 16, "By hand")
  enter(tab, "Limit", "600")
  expect tab.texts(css(".segments td"))[..4] == ["1", "150°C/h", "600°C", "5 h"]
  expect tab.count(css(".compromises li")) == 60
  tab.resize(390, 800)
  expect not tab.overflows_horizontally(css("html"))
}

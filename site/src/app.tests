import test_tabs { css, open_tab }

with test_tabs

test "nothing is cut off on a phone" {
  tab = open_tab("/")
  tab.resize(390, 800)
  for box in ["html", ".bands", ".segments"] { expect not tab.overflows_horizontally(css(box)) }
  for report in ["Step by step", "Entry card"] {
    tab.click(report)
    expect not tab.overflows_horizontally(css("html"))
  }
}

test "a saved kiln that has no ranges gives way to the sample" {
  tab = open_tab("/")
  tab.store(:local, "firing", `{"kiln": {"bands": []}}`)
  tab.reload()
  expect tab.is_visible("These are sample figures.") and tab.is_visible("8 of 8")
}

test "random clicking and typing breaks nothing" {
  set_time_limit(120s)
  open_tab("/").run_random_steps(150)
}

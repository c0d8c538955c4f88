import test_tabs { BrowserTab, css, open_tab }
import ./helpers { open_spread, ring_notes }

with test_tabs

fn chosen(tab: BrowserTab) -> List<Text> { tab.texts(css(".setting [aria-pressed=true]")) }

test "there's one program, by hand, also for a controller that was saved without those" {
  tab = open_tab("/")
  expect chosen(tab) == ["1", "By hand"]
  tab.store(
    :local,
    "firing",
    `{"controller": {"panel": "number_pad", "scale": "celsius", "slots": 5}}`,
  )
  tab.reload()
  expect chosen(tab) == ["1", "By hand"] and tab.value("segments") == "5"
}

test "both settings are still there after a reload" {
  tab = open_spread(ring_notes, 4, 8, "Linked")
  tab.reload()
  expect chosen(tab) == ["4", "Linked"]
}

test "the two settings stand side by side, on any screen wider than a phone" {
  tab = open_tab("/")
  for width in [600, 768, 1100, 1280, 1600] {
    tab.resize(width, 800)
    (spare, join) = (tab.bounding_box(css("#spare")), tab.bounding_box(css("#join")))
    expect spare.y == join.y and spare.x < join.x
  }
}

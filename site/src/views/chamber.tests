import test_tabs { BrowserTab, css }
import ./helpers { enter, open_limited, open_spread, open_with, ring_notes, sample_notes }

with test_tabs

// The kiln takes 2 hours to 600, 2 more to 980 where the notes ask for 1, holds for 2, and drops
// for 4. So the chart is 10 hours wide, and it goes up to 980 + 133 = 1113 degrees.
const even_notes = "290C/h to 600, 380/h to 980, hold 2 hours, 70/h to 700"

fn ends_of(tab: BrowserTab, line: Str) -> List<Text> {
  ["x1", "y1", "x2", "y2"].map(name => tab.attribute(css(line), name) else "")
}

test "the figures describe the program in this kiln" {
  tab = open_with(sample_notes)
  expect tab.texts(css(".figures dd")) == ["1235°C", "14 h 53 min", "1 h 5 min", "5 of 8"]
  enter(tab, "segments", "3")
  expect tab.texts(css(".figures dd")) == ["1235°C", "16 h 7 min", "9 min", "3 of 3"]
}

test "one curve follows the program and the other the notes" {
  tab = open_with(even_notes)
  as_written = "0,98.2 20,46.09 30,11.95 50,11.95 90,37.11"
  expect tab.attribute(css("polyline.asked"), "points") == as_written
  expect tab.attribute(css("polyline.predicted"), "points")
    == "0,98.2 20,46.09 40,11.95 60,11.95 100,37.11"
  expect ends_of(tab, "line.lagging") == ["20", "46.09", "40", "11.95"]
  expect ends_of(tab, "line.protected") == ["40", "11.95", "60", "11.95"]
  expect tab.attribute(css(".degree-mark", text: "600°C"), "style") == "top: 46.09%;"
  expect tab.attribute(css(".hour-mark", text: "4 h"), "style") == "left: 40%;"
  expect tab.attribute(css(".segment-span", text: "2"), "style") == "left: 20%; width: 40%;"

  // With one segment, the program ends at the peak's hold, while the notes still go on down.
  enter(tab, "segments", "1")
  corners = ["polyline.predicted", "polyline.asked"].map(
    it => (tab.attribute(css(it), "points") else "").count(",")
  )
  expect corners == [4, 5]
}

test "the curve can be read with the pointer or the keys, and from the peak" {
  tab = open_with(even_notes)
  tab.point_at(css(".plot"), tab.bounding_box(css(".plot")).width * 0.5, 50.0)
  expect tab.texts(css(".readout span")) == ["Segment 2, holding"]

  tab.click("From the peak")
  expect tab.texts(css(".hour-mark")).last() == "6 h"
  for _ in 0..12 { tab.press_in(css(".plot"), "right") }
  expect tab.texts(css(".readout > *")) == ["910°C at 3 h", "Segment 3, cooling at 70°C/h"]
}

test "the whole firing comes back if nothing follows the peak" {
  tab = open_with(even_notes)
  tab.click("From the peak")
  tab.type("Firing notes", "290C/h to 600")
  expect tab.is_disabled("From the peak") and tab.texts(css(".hour-mark")) == ["0 h", "1 h", "2 h"]
  tab.type("Firing notes", "290C/h to 20")
  expect tab.texts(css(".figures dd")) == ["20°C", "0 min", "0 min", "1 of 8"]
}

test "the figures count each program's segments, and time them all" {
  tab = open_spread(ring_notes, 4, 8, "Linked")
  expect tab.texts(css(".figures dd")) == ["1280°C", "24 h 47 min", "9 min", "2 of 4", "8 + 5"]
  tab.click("By hand")
  expect tab.texts(css(".figures dd")) == ["1280°C", "24 h 47 min", "9 min", "2 of 4", "6 + 7"]
  expect tab.count(css(".plot .join")) == 1 and tab.texts(css(".legend .join")) == ["Hand-over"]
  enter(tab, "segments", "13")
  expect tab.texts(css(".figures dd")) == ["1280°C", "24 h 47 min", "9 min", "13 of 13"]
  expect tab.count(css(".join")) == 0
}

test "one curve runs through all the programs, with each join marked" {
  tab = open_spread(even_notes, 2, 2, "Linked")
  expect tab.attribute(css("polyline.predicted"), "points")
    == "0,98.2 20,46.09 40,11.95 60,11.95 100,37.11"
  expect tab.attribute(css(".plot .join"), "style") == "left: 60%;"
  expect tab.texts(css(".segment-span")) == ["1", "2", "1"]
  expect tab.texts(css(".program-span")) == ["Program 1", "Program 2"]
  expect tab.attribute(css(".program-span", text: "Program 2"), "style") == "left: 60%; width: 40%;"

  for _ in 0..28 { tab.press_in(css(".plot"), "right") }
  expect tab.texts(css(".readout > *"))
    == ["910°C at 7 h", "Program 2, segment 1, cooling at 70°C/h"]
}

test "from the peak, the joins before it are left out" {
  tab = open_spread(even_notes, 3, 1, "Linked")
  expect tab.count(css(".plot .join")) == 2
  tab.click("From the peak")
  expect tab.attribute(css(".plot .join"), "style") == "left: 33.33%;"
  expect tab.attribute(css(".program-span", text: "Program 2"), "style")
    == "left: 0%; width: 33.33%;"
}

test "under a limit, the notes' curve is as it was, and the kiln's stops short" {
  tab = open_limited(even_notes.replace("hours", "hours [flexible]"), "790")
  expect tab.texts(css(".figures dd")) == ["790°C", "6 h 17 min", "30 min", "3 of 8"]
  expect tab.attribute(css("polyline.predicted"), "points")
    == "0,98.2 22.22,46.09 33.33,29.02 55.56,29.02 69.84,37.11"

  // The chart is 9 hours wide now, since the notes take longer than the kiln.
  expect tab.attribute(css("polyline.asked"), "points")
    == "0,98.2 22.22,46.09 33.33,11.95 55.56,11.95 100,37.11"
}

test "from a lowered peak, both curves start with the same step" {
  tab = open_limited("290C/h to 900, hold 1 hour. 80/h to 980.", "880")
  tab.click("From the peak")

  // The chart is 2 hours wide, from 880 - 13 to 980 + 13 degrees.
  expect tab.attribute(css("polyline.predicted"), "points") == "0,89.68 50,89.68"
  expect tab.attribute(css("polyline.asked"), "points") == "0,73.81 50,73.81 100,10.32"
}

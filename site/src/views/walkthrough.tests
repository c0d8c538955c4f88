import test_tabs { css, open_tab, wait }
import ./helpers { open_spread, open_with }

with test_tabs

test "each prompt is shown in turn, with what it means" {
  tab = open_with("150C/h to 1280. Crash to 1100, hold 90 min.")
  tab.click("Entry card")
  tab.click("Key it in")
  var seen = List<Text>()
  for _ in 0..7 {
    seen.push(tab.texts(css(".display > *, .meaning")).join(" | "))
    tab.click("Next")
  }

  expect seen == [
    "SEGS | 2 | The program has 2 segments.",
    "rA 1 | 150 | Segment 1 moves at 150°C/h.",
    "°C 1 | 1280 | Segment 1 goes to 1280°C.",
    "HLd 1 | 0.00 | Segment 1 has no hold.",
    "rA 2 | 9999 | Segment 2 moves at full speed.",
    "°C 2 | 1100 | Segment 2 goes to 1100°C.",
    "HLd 2 | 1.30 | Segment 2 holds for 1 h 30 min.",
  ]
  tab.click("Done")
  tab.click("Key it in")
  expect tab.is_disabled("Back")
}

test "the place is kept through an interruption, but not when another tab changes the program" {
  tab = open_with("150C/h to 1280")
  for target in ["Entry card", "Key it in", "Next", "Next", "Back"] { tab.click(target) }
  tab.press("escape")
  tab.click("Key it in")
  expect tab.texts(css(".cue kbd")) == ["1", "5", "0", "Enter"]

  open_tab("/").click("°F")
  wait(1s)
  expect tab.texts(css(".display > *")) == ["SEGS", "1"]
}

test "it goes through every program, and says when to open the next" {
  (join, link, start) = each(
    ("By hand", ".", "and then start program 1. The card says when to start the next."),
    (
      "Linked",
      ", and link the two as your manual says.",
      "check the links, and then start program 1.",
    ),
  )
  tab = open_spread("150C/h to 1280. Crash to 1100, hold 90 min.", 2, 1, join)
  tab.click("Entry card")
  tab.click("Key it in")
  var seen = List<Text>()
  for _ in 0..10 {
    seen.push(tab.texts(css(".display > *, .meaning")).join(" | "))
    tab.click("Next")
  }

  expect seen == [
    "Program | 1 | Open the first program. Key in all 2 before you start.",
    "SEGS | 1 | Program 1 has 1 segment.",
    "rA 1 | 150 | Program 1, segment 1 moves at 150°C/h.",
    "°C 1 | 1280 | Program 1, segment 1 goes to 1280°C.",
    "HLd 1 | 0.00 | Program 1, segment 1 has no hold.",
    "Program | 2 | Program 1 is keyed in, but don't start it. Open the next program{link}",
    "SEGS | 1 | Program 2 has 1 segment.",
    "rA 1 | 9999 | Program 2, segment 1 moves at full speed.",
    "°C 1 | 1100 | Program 2, segment 1 goes to 1100°C.",
    "HLd 1 | 1.30 | Program 2, segment 1 holds for 1 h 30 min.",
  ]
  expect tab.texts(css(".meaning")) == ["That's all. Review each segment on the display, {start}"]
}

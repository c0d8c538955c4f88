import test_tabs { BrowserTab, css, open_tab }

// Tests use the studio kiln, whose rates in °C/h are these.
//   up to 600:  heats 320, cools 55        up to 1150: heats 130, cools 260
//   up to 1000: heats 190, cools 140       up to 1300: heats 85,  cools 400
//
// So the ramps and holds of this schedule take, in minutes:
//   348 to 600;  126.3 + 69.2 + 60 to 1235, and 10;  12.75 + 11.5 to 1100, and 120;
//   60 to 1000;  30 to 1050, and 45.
pub const sample_notes = "100°C/h to 300, then 100/h to 600. Go 360°F/h to 2255°F and hold 10 min. "
  + "Crash to 1100°C. Hold 2 hours. Cool to 1000 over 1 hour. Back up to 1050 at 100/h, hold 45 min."

pub fn open_with(notes: Str) -> BrowserTab {
  tab = open_tab("/")
  tab.type("Firing notes", notes)
  tab
}

pub fn enter(tab: BrowserTab, field: Str, text: Str) {
  tab.type(field, text)
  tab.press("enter")
}

// Gives each row of the table of segments: its number, speed, temperature, hold and note.
pub fn table_rows(tab: BrowserTab, first: Int = 0, last: Int = 4) -> List<Text> {
  tab.texts(css(".segments td")).chunks(5).map(cells => cells[first..last + 1].join(" | "))
}

// Gives just the speed, the temperature and the hold.
pub fn segments_shown(tab: BrowserTab) -> List<Text> { table_rows(tab, first: 1, last: 3) }

// These make 13 segments. The 4th, 5th, 7th, 9th and 11th are falls, of 31, 23, 44, 22 and 26 min.
pub const ring_notes = "100C/hr to 600C. 150C/hr to 1150C. 80C/hr to 1280C, hold 10 min. "
  + "Cool fast to 1100C, hold 2 hours. Cool fast to 1000C. 120C/hr to 1080C, hold 1 hour. "
  + "Cool fast to 940C. 120C/hr to 1060C, hold 45 min. Cool fast to 980C. "
  + "120C/hr to 1040C, hold 30 min. Cool fast to 960C. 120C/hr to 1020C, hold 20 min. "
  + "Cool at 60C/hr to 800C."

// `join` is "Linked" or "By hand".
pub fn open_spread(notes: Str, programs: Int, slots: Int, join: Str) -> BrowserTab {
  tab = open_tab("/")
  tab.click("Clear")
  tab.paste("Firing notes", notes)
  enter(tab, "segments", "{slots}")
  tab.click(programs.with_noun("program", "programs"))
  tab.click(join)
  tab
}

pub const short_notes = "100C/hr to 600C. 150C/hr to 1280C. Cool fast to 1100C, hold 2 hours."

pub fn open_limited(notes: Str, limit: Str) -> BrowserTab {
  tab = open_with(notes)
  enter(tab, "Limit", limit)
  tab
}

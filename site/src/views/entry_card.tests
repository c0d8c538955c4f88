import test_tabs { css }
import ./helpers {
  enter, open_limited, open_spread, open_with, ring_notes, sample_notes, segments_shown,
  short_notes,
}

with test_tabs

test "the card has every prompt, its value and its keys" {
  tab = open_with("270F/h to 2350, hold 5 min. Crash to 2010, hold 90 min. 108/h to 1472.")
  tab.click("Entry card")
  expect tab.texts(css(".prompt")).join(", ")
    == "SEGS, rA 1, °C 1, HLd 1, rA 2, °C 2, HLd 2, rA 3, °C 3, HLd 3"
  expect tab.texts(css(".value")).join(" ") == "3 150 1287 0.05 9999 1099 1.30 60 800 0.00"
  expect tab.texts(css(".protected .value")) == ["0.05", "1.30"]
  expect tab.texts(css(".entry kbd")).join("").split_text("Enter").join(" ")
    == "3 150 1287 5 9999 1099 130 60 800 0 "
}

test "with arrow keys, a rate above 999 is full speed" {
  tab = open_with("555C/h to 1000, 556/h to 500")
  tab.click("Entry card")
  tab.click("Arrow keys")
  tab.click("°F")
  expect tab.texts(css(".value")).join(" ") == "2 999 1832 0.00 FULL 932 0.00"
  expect tab.texts(css(".opening kbd")) == ["▲▼", "Enter"]
  expect tab.has_text(css(".opening"), "set to °F")
}

test "the card is of the fitted program, and carries its compromises and the reader's doubts" {
  tab = open_with(sample_notes + " Repeat.")
  enter(tab, "segments", "3")
  tab.click("Entry card")
  expect tab.texts(css(".entry-card h2")) == ["To 1235°C, about 16 h 7 min in all"]
  expect tab.texts(css(".value")).join(" ") == "3 100 1235 0.10 9999 1100 2.00 100 1050 0.45"
  expect tab.count(css(".compromises li")) == 2
  expect tab.has_text(css(".entry-card .remarks"), "Nothing was repeated.")
}

test "a tag that locks nothing, and a hold in seconds, are marked and listed on the card" {
  tab = open_with("100C/h to 600 [protected], hold 1 hour. 100/h to 1280, hold 30 seconds.")
  expect tab.texts(css("mark[data-ink=trouble]")) == ["[protected]", "30"]
  tab.click("Entry card")
  expect tab.texts(css(".entry-card .remarks b")) == ["“[protected]”", "“30”"]
  expect tab.texts(css(".value")).join(" ") == "2 100 600 1.00 100 1280 0.00"
}

test "a printout has the card, and none of the controls" {
  tab = open_with("150C/h to 1280")
  tab.click("Entry card")
  controls = ["Firing notes", "Print", "Arrow keys", "Step by step"]
  expect controls.all(it => tab.is_visible(it))
  tab.set_printing(true)
  expect tab.is_visible("rA 1") and not controls.any(it => tab.is_visible(it))
}

test "the thirteenth thing that's left out is on the card too" {
  tab = open_with("150C/h to 1280. " + "Never pass 1300. ".repeat(12) + "Off, and wait 24 hours.")
  tab.click("Entry card")
  expect tab.has_text(css(".entry-card .remarks"), "24 hours")
}

test "all that's left out is marked in the notes and listed on the card, however much there is" {
  set_time_limit(120s)
  rounds = each(1, 4, 5, 30)
  var notes = "150C/h to 1280.", left_out = List<Text>()
  for round in 1..=rounds {
    notes += " If small, try {900 + round}. Hold {round} min. Cool to 800. Off, wait {round} hours."
    left_out.extend(["{900 + round}", "{round} min", "{round} hours"])
  }

  tab = open_with(notes)
  expect tab.texts(css("mark[data-ink=trouble]")) == left_out
  tab.click("Entry card")
  expect tab.texts(css(".entry-card .remarks b")) == left_out.map(it => "“{it}”")
  expect tab.texts(css(".entry-card .remarks li")).all(it => it.contains("This was left out"))
}

test "each aside is marked in the notes and listed on the card, and none is keyed in" {
  tab = open_with(
    "Preheat at 100°F (38°C) per hour 194F. Fire to 1280C (about 7 hours), hold 20 min, or 30 for "
      + "large pots. Cool fast to 1100C and hold 3 hours (14 hours total). 90C/h to 1280C (2 hours)."
  )
  marked: List<Text> = ["38°C", "7 hours", "30", "14 hours", "1280C", "2 hours"]
  expect tab.texts(css("mark[data-ink=trouble]")) == marked
  expect tab.texts(css("mark[data-ink=pace]")) == ["100°F", "fast", "90C/h"]
  tab.click("Entry card")
  expect tab.texts(css(".entry-card .remarks b")) == marked.map(it => "“{it}”")
  remarks = tab.texts(css(".entry-card .remarks li"))
  expect remarks.map(it => it.contains("This was left out"))
    == [true, false, true, true, false, false]
  expect tab.texts(css(".value")).join(" ")
    == "4 56 90 0.00 170 1280 0.20 9999 1100 3.00 90 1280 2.00"
}

test "the card warns of a doubled hold and a return to the peak, and keys both in" {
  tab = open_with(
    short_notes + " A 5 hour hold gives bigger crystals. Last time I went to 1300C at 200C/hr."
  )
  expect tab.texts(css("mark[data-ink=trouble]")) == ["5 hour", "1300C"]
  tab.click("Entry card")
  [hold, step] = tab.texts(css(".entry-card .remarks li")) else panic("there are two warnings")
  expect hold.starts_with("“5 hour” This is read as another hold")
  expect step.starts_with("“1300C” This is read as a return to the peak")
  expect tab.texts(css(".value")).join(" ").ends_with("9999 1100 7.00 200 1300 0.00")
}

test "the card warns of a long hold at the peak, but not of one on the way down" {
  tab = open_with("150C/hr to 1280C, hold 61 min. Hold 3 hours on the way down, at 1100C.")
  expect tab.texts(css("mark[data-ink=trouble]")) == ["61 min"]
  tab.click("Entry card")
  [warning] = tab.texts(css(".entry-card .remarks li")) else panic("there's one warning")
  expect warning.starts_with("“61 min” This is read as a hold at the peak")
  expect tab.texts(css(".value")).join(" ") == "2 150 1280 1.01 9999 1100 3.00"
}

test "the card keys in a table as its heading says, and lists what that doesn't settle" {
  tab = open_with(
    "From (°C) | To (°C) | Time (h) | Shelf\n20 | 600 | 6 | 3\n600 | 1280 | 4 |\n"
      + "Lower the heat by 180 degrees at 200C/hr, hold two-and-a-half hours."
  )
  expect tab.texts(css("mark[data-ink=pace]")) == ["6", "4", "200C/hr"]
  tab.click("Entry card")
  expect tab.texts(css(".entry-card .remarks li"))
    == ["“3” This was left out, since the table's heading doesn't settle what it's for."]
  expect tab.texts(css(".value")).join(" ") == "3 97 600 0.00 170 1280 0.00 200 1100 2.30"
}

test "the card warns of a title, and of each reading that may be wrong" {
  tab = open_with(
    "Fire to cone 10\n1.100C/h to 600C. 150C/hr to 1280C. Hold #1 at 1100C for 2 hours, 30 minutes. "
      + "Cool fast to 1050C, hold 1.5. Cool at 200F/hr to 1100. Wait 24 hours. Open the kiln.\n"
      + "Rate | Temp (°C) | Hold (sec)\n50 | 500 | 600"
  )
  marked: List<Text> = ["cone 10", "1.100C/h", "1.5", "1100", "24 hours", "600"]
  expect tab.texts(css("mark[data-ink=trouble]")) == marked
  tab.click("Entry card")
  expect tab.texts(css(".entry-card .remarks b")) == marked.map(it => "“{it}”")
  expect tab.texts(css(".value")).join(" ")
    == "6 1 600 0.00 150 1280 0.00 9999 1100 2.30 9999 1050 1.30 111 593 24.00 50 500 0.00"
}

test "linked programs have a part each, with its own count and prompts" {
  tab = open_spread(ring_notes, each(2, 4), 8, "Linked")
  tab.click("Entry card")
  expect tab.texts(css(".entry-card h2")) == ["To 1280°C, about 24 h 47 min in all"]
  expect tab.is_visible("Key in all 2 programs before you start.")
  expect tab.texts(css(".part h3, .linking, .hand-over"))
    == ["Program 1 of 2", "Link program 1 to program 2, as your manual says.", "Program 2 of 2"]
  expect tab.texts(css(".opening .value")) == ["8", "5"]
  expect tab.texts(css(".linking + .part :is(.prompt, .value)"))[..8]
    == ["SEGS", "5", "rA 1", "9999", "°C 1", "980", "HLd 1", "0.00"]
  expect tab.texts(css(".linking + .part .protected .value")) == ["0.30", "0.20"]
}

test "a hand-over says when the program ends, and how soon to start the next" {
  tab = open_spread(ring_notes, 2, 8, "By hand")
  tab.click("Entry card")
  expect tab.texts(css(".opening .value")) == ["6", "7"] and tab.count(css(".linking")) == 0
  expect tab.texts(css(".hand-over p")) == [
    "Program 1 ends 15 h 59 min after the first Start, at 1080°C. Let it finish.",
    "Then start program 2 by the time the kiln has fallen to 940°C. You have a window of 44 min.",
  ]

  tab.click("°F")
  expect tab.texts(css(".opening .value")) == ["6", "7"]
  expect tab.texts(css(".hand-over b")) == ["15 h 59 min", "1976°F", "1724°F", "44 min"]
}

test "each hand-over has its own figures, which are printed too" {
  tab = open_spread(ring_notes, 4, 4, "By hand")
  tab.click("Entry card")
  tab.set_printing(true)
  expect tab.texts(css(".opening .value")) == ["3", "3", "4", "3"]
  expect tab.texts(css(".hand-over b")).chunks(4).map(it => it.join(", ")) == [
    "11 h 25 min, 1280°C, 1100°C, 31 min",
    "15 h 59 min, 1080°C, 940°C, 44 min",
    "19 h 50 min, 1040°C, 960°C, 26 min",
  ]
}

test "sixty segments are handed over three times" {
  set_time_limit(120s)
  dips = "Cool fast to 1000C. 120C/hr to 1100C, hold 10 min. ".repeat(29)
  tab = open_spread(
    "150C/hr to 1280C, hold 10 min. {dips}Cool at 60C/hr to 800C.",
    4,
    16,
    "By hand",
  )
  tab.click("Entry card")
  expect tab.texts(css(".opening .value")) == ["15", "16", "16", "13"]
  expect tab.texts(css(".hand-over p:last-child b:last-child")) == ["23 min", "23 min", "23 min"]
  tab.click("Linked")
  expect tab.texts(css(".opening .value")) == ["16", "16", "16", "12"]
}

test "under a limit, the card has the temperatures really set, and prints what was lowered" {
  tab = open_limited(short_notes, "1260")
  lowered: List<Text> = ["Step 2. It's lowered from 1280°C to your kiln's limit of 1260°C."]
  expect segments_shown(tab)
    == ["100°C/h | 600°C | –", "150°C/h | 1260°C | –", "full speed | 1100°C | 2 h"]
  expect tab.texts(css(".compromises li")) == lowered

  tab.click("Entry card")
  tab.set_printing(true)
  expect tab.texts(css(".entry-card h2")) == ["To 1260°C, about 13 h 23 min in all"]
  expect tab.texts(css(".value")).join(" ") == "3 100 600 0.00 150 1260 0.00 9999 1100 2.00"
  expect tab.texts(css(".compromises li")) == lowered
}

test "so does a hand-over" {
  tab = open_spread("{short_notes} Cool at 60C/hr to 1000C, hold 1 hour.", 2, 2, "By hand")
  tab.click("Entry card")
  expect tab.texts(css(".hand-over b")).last() == "31 min"
  enter(tab, "Limit", "1240")
  expect tab.texts(css(".opening .value")) == ["2", "2"]
  expect tab.texts(css(".hand-over b")) == ["10 h 41 min", "1240°C", "1100°C", "25 min"]
  expect tab.texts(css(".compromises b")) == ["Step 2, in program 1."]
}

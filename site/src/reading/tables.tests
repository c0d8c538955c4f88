import ../rules/scales { Rate, Scale, Temperature }
import ../rules/steps { Pace }
import ./helpers { doubted, doubted_wording, holds_in, is_hazard, outline, program_for, remarked }
import ./notes { read_notes }

test "a heading gives its columns' scale" {
  notes = """
    Segment | Rate (°F/hr) | Temp (°F) | Hold (min)
    1 | 180 | 212 | 30
    2 | 270 | 1112 | 10
    """
  expect program_for(notes) == "100°C/h to 100°C, hold 30 min; 150°C/h to 600°C, hold 10 min"
  expect remarked(notes) == []
}

test "under a heading of hours, a hold is decimal hours" {
  notes = """
    Rate (°C/hr) | Temp (°C) | Hold (hours)
    150 | 1280 | 0.25
    9999 | 1100 | 3
    9999 | 1050 | 1.5
    """
  expect program_for(notes)
    == "150°C/h to 1280°C, hold 15 min; full speed to 1100°C, hold 3 h; "
      + "full speed to 1050°C, hold 1 h 30 min"
  expect outline(notes).all(step => step.ends_with("!"))
}

test "the columns are in the heading's order" {
  notes = """
    Temp (°C) | Rate (°C/hr) | Hold (min)
    600 | 100 | 0
    1280 | 150 | 10
    1100 | 300 | 120
    """
  expect program_for(notes)
    == "100°C/h to 600°C; 150°C/h to 1280°C, hold 10 min; 300°C/h to 1100°C, hold 2 h"
}

type Degrees = Int where 100 <= it <= 1400
type Climb = Int where 1 <= it <= 999
type Quarters = Int where 0 <= it <= 40
data Row { rate: Climb, target: Degrees, hold: Quarters }
type Rows = List<Row> where 1 <= it.size <= 4

table Layout | edge: Str | divider: Str {
  bars       | ""        | " | "
  bordered   | "|"       | "|"
  tabs       | ""        | "\t"
  spaces     | ""        | "  "
  commas     | ""        | ", "
  csv        | ""        | ","
}

table Order             | columns: List<Int> {
  rate_temperature_hold | [0, 1, 2]
  rate_hold_temperature | [0, 2, 1]
  temperature_rate_hold | [1, 0, 2]
  temperature_hold_rate | [1, 2, 0]
  hold_rate_temperature | [2, 0, 1]
  hold_temperature_rate | [2, 1, 0]
}

// X stands for the letter of a scale, and U for a unit of time.
table Wording | labels: List<Text> {
  plain       | ["Rate (°X/hr)", "Temp (°X)", "Hold (U)"]
  lettered    | ["Ramp (X)", "Temperature (X)", "Soak (U)"]
  clipped     | ["Rate X/h", "Temp. X", "Hold U."]
  long        | ["Ramp rate (degrees X an hour)", "Target temperature in °X", "Hold time in U"]
}

data Style { layout: Layout, order: Order, wording: Wording, is_numbered: Bool, is_in_hours: Bool }

fn Style.line(self, number: Str, cells: [Text]) -> Text {
  start = if @is_numbered { "{number}{@layout.divider}" } else { "" }
  "{@layout.edge}{start}{@order.columns.map(i => cells[i]).join(@layout.divider)}{@layout.edge}\n"
}

test "a table is read back as the steps that it was written from" (
  rows: Rows,
  style: Style,
  scales: (Scale, Scale),
  earlier: Scale,
) {
  labels = style.wording.labels
  var notes = "90{earlier.symbol}/h to 90\n"
  notes += style.line("Seg.", [
    labels[0].replace("X", scales.0.symbol.replace("°", "")),
    labels[1].replace("X", scales.1.symbol.replace("°", "")),
    labels[2].replace("U", if style.is_in_hours { "hrs" } else { "min" }),
  ])
  for index, row in rows {
    hold = if style.is_in_hours { (F64(row.hold) / 4.0).to_fixed(2) } else { "{row.hold * 15}" }
    notes += style.line("{index + 1}", ["{row.rate}", "{row.target}", hold])
  }

  steps = read_notes(notes).steps()[1..].map(it => (it.pace, it.target, Int(it.hold)))
  expect steps == rows.map(
    row => (
      Pace.rate(Rate { per_hour: row.rate, scale: scales.0 }),
      Temperature { degrees: row.target, scale: scales.1 },
      row.hold * 15,
    )
  )
  expect remarked(notes).filter(it => not is_hazard(it.0)) == []
}

test "a hold's own unit or colon beats the heading's, and a heading of both reads as a clock" {
  (label, cell, minutes): (Str, Str, Int) = each(
    ("Hold (hours)", "1.30", 78),
    ("Hold (hours)", ".5", 30),
    ("Hold (hours)", "½", 30),
    ("Hold (hours)", "1:30", 90),
    ("Hold (hours)", "20 min", 20),
    ("Hours", "3", 180),
    ("Hold (min)", "10.00", 10),
    ("Hold (min)", "2 h", 120),
    ("Hold (hr.min)", "1.30", 90),
    ("Hold (h:mm)", "1.30", 90),
    ("Hold (hr/min)", "30", 30),
    ("Hold", "1.30", 90),
  )
  expect outline("Rate\tTemp (C)\t{label}\n150\t1280\t{cell}")
    == ["150°C/h to 1280°C hold {minutes}!"]
}

test "a cell's own scale goes for that cell alone" {
  expect outline("Rate (F) | Temp (F) | Hold\n90 | 600C | 0\n90C/h | 1300 | 0\n90 | 1400 | 0")
    == ["90°F/h to 600°C", "90°C/h to 1300°F", "90°F/h to 1400°F"]
}

test "a column with no scale takes its neighbor's, unless the notes have stated one" {
  row = "\n90 | 1112 | 0"
  heading = each("Rate (°F/hr) | Temp | Hold", "Rate | Temp (°F) | Hold")
  expect outline("90C/h to 90\n" + heading + row)[1..] == ["90°F/h to 1112°F"]
  expect outline("All in Fahrenheit.\nRate (°C/hr) | Temp | Hold" + row) == ["90°C/h to 1112°F"]
}

test "headings come in many shapes" {
  notes = each(
    "| # | Temp (°F) | Rate | Hold (h) | Notes |\n|-|-|-|-|-|\n| 1 | 1112 | 60 | 2 | Cool fast. Soak |",
    "Temp | Rate | Hold\n°F | °F/hr | hours\n1112 | 60 | 2",
    "Rate  Temp  Hold\n(°F/hr)  (°F)  (hours)\n1.  60  1112  2",
    "Temp  Rate  Hold\n°F    hours\n1112  60  2",
    "Stage 2\n°F/hr | Hours to hold | Heat to\n60 | 2 | 1112",
    "Temp (F)  Rate  Hours\n1112  60  2",
    "Soak temp (F)  Ramp  Soak time (h)\n1112  60  2",
    "Climb | Goal (F) | Wait (hours)\n60 | 1112 | 2",
    "Rate (°F/min) | Temp | Hold (h) | Cone\n1 | 1112 | 2 |",
    "Rate | Temp °F | Temp °C | Hold (h)\n60 | 1112 | 600 | 2",
    "Rate  Temp °F  Temp °C  Hold (h)\n60  1112  600  2",
    "Holds are in hours, and the scale is °F.\nRate Temp Hold\n60 1112 2",
    "Hold times are in hours, and the scale is °F. 60/h to 1112, hold 2",
  )
  expect outline(notes) == ["60°F/h to 1112°F hold 120!"]
  expect remarked(notes).filter(it => it.0.severity == :doubt) == [(:long_at_peak, "2")]
}

expect outline("Ramp (hours) | Temp (C) | Hold\n2.5 | 600 | 0\n1:30 | 900 | 0")
  == ["150 min to 600°C", "90 min to 900°C"]

test "a row's number or a spare cell isn't taken for a blank one" {
  heading = "Step | Rate | Temp (C) | Hold | Total (h)\n"
  notes = heading + "1 | 60 | 600 | - | 9.7\n2 | | 500 | 90 |\n3 | Full speed | 400 | |"
  expect outline(notes) == ["60°C/h to 600°C", "full to 500°C hold 90!", "full to 400°C"]
  expect doubted(notes) == ["9.7"]
  expect outline(heading + "1 60 600") == [] and doubted(heading + "1 60 600") == ["60", "600"]
}

test "a heading lasts until the next one, and a sentence isn't one" {
  between = each(
    "",
    "Cooling:",
    "Blend | D | E | F",
    "Ramp down and hold",
    "Ramp down and soak several hours",
    "Watch the rate, the hold and the temperature",
    "Hold matters less than ramp or temperature.",
  )
  notes = "Temp (C) | Rate | Hold (h)\n1280 | 150 | 0\n{between}\n1100 | 300 | 2\n"
  expect outline(notes + "Rate Temp Hold\n90 900 5")
    == ["150°C/h to 1280°C", "300°C/h to 1100°C hold 120!", "90°C/h to 900°C hold 5!"]
  expect outline("{between}\n150 1280 5") == ["150°C/h to 1280°C hold 5!"]
}

test "only a sentence about the holds' unit gives it" {
  expect outline("Temps in °C, holds in hours. 150/h to 1280, hold 2")
    == ["150°C/h to 1280°C hold 120!"]
  aside = each("Ramp times are in hours", "Soak in there for hours")
  expect outline("{aside}.\n150C/h to 1280, hold 2") == ["150°C/h to 1280°C hold 2!"]
}

test "a line of labels and their numbers is a step, and not a heading" {
  notes = each("Rate\t150\tTemp\t600\tHold\t10", "Rate: 150 | Temp: 600 | Hold: 10")
  expect outline(notes) == ["150°C/h to 600°C hold 10!"]
}

expect doubted("Rate | Temp (C) | Hold | Actual temp\n150 | 600 | 0 | 590") == ["590"]

expect outline("Temp (C)  Rate  Hold  (14 hours total)\n600  100  5")
  == ["100°C/h to 600°C hold 5!"]

expect doubted("Rate | Temp (C) | Hold | Notes\n150 | 600 | 0 | repeat") == ["repeat"]

test "a row's number isn't the thousands of its rate" {
  notes = "Seg,Rate,Temp (C),Hold (min)\n1,100,600,0\n2,150,1280,10"
  expect program_for(notes) == "100°C/h to 600°C; 150°C/h to 1280°C, hold 10 min"
}

test "a hold under a heading of seconds isn't taken for minutes" {
  (label, cell): (Str, Text) = each(("Hold (sec)", "600"), ("Hold (mm:ss)", "10:00"))
  start = "Rate | Temp (°C) | {label}\n150 | 1280 | "
  expect program_for(start + cell) == "150°C/h to 1280°C" and doubted(start + cell) == [cell]
  expect program_for(start + "10 min") == "150°C/h to 1280°C, hold 10 min"
  expect doubted(start + "10 min") == [] and doubted(start + "0") == []
}

const seconds_labels: List<Text> = [
  "Hold (sec)", "Hold (s)", "Hold(s)", "Soak time in seconds", "Hold secs", "Hold sec.", "Seconds",
  "Hold (second)", "Hold (mm:ss)", "Hold (min:sec)", "Hold (m:s)", "Hold (min/sec)", "Time (mm.ss)",
]

// N stands for a number.
table Cell  | words: Str | minutes: Int | is_left_out: Bool {
  bare      | "N"        | 0            | true
  clock     | "N:00"     | 0            | true
  dotted    | "N.30"     | 0            | true
  decimal   | "N.5"      | 0            | true
  zero      | "0"        | 0            | false
  zero_time | "0:00"     | 0            | false
  in_min    | "17 min"   | 17           | false
  in_hours  | "1.5 h"    | 90           | false
}

type Cells = List<(Cell, Climb)> where 1 <= it.size <= 4

test "under any heading of seconds, a hold has its own unit or is left out and marked" (
  cells: Cells,
  style: Style,
) {
  for label in seconds_labels {
    var notes = style.line("Seg.", ["Rate", "Temp (°C)", label]), wanted = List<(Int, Int)>()
    var left_out = List<Text>()
    for index, (cell, number) in cells {
      hold = cell.words.replace("N", "{number}")
      notes += style.line("{index + 1}", ["150", "{900 + index}", hold])
      wanted.push((900 + index, cell.minutes))
      if cell.is_left_out { left_out.push(hold) }
    }

    steps = holds_in(notes)
    expect (notes, steps, doubted_wording(notes)) == (notes, wanted, left_out)
  }
}

test "seconds can be given in other places" {
  (notes, hold): (Str, Text) = each(
    ("Rate | Temp | Hold\n°C/hr | °C | s\n150 | 1280 | 600", "600"),
    ("Rate  Temp  Hold\n°C/hr  °C  mm:ss\n150  1280  10:00", "10:00"),
    ("Rate | Temp | Hold (mm:ss)\n150C/hr | 1280C | 10:00 | to melt", "10:00"),
    ("Rate | Temp | Hold (sec)\n150C/hr | 1280C | hold 600", "600"),
    ("Holds are in seconds. 150C/hr to 1280, hold 600", "600"),
    ("Holds are in minutes and seconds. 150C/hr to 1280, hold 10:00", "10:00"),
  )
  expect outline(notes) == ["150°C/h to 1280°C"] and doubted(notes) == [hold]
}

test "a word that only looks like seconds leaves the holds alone" {
  heading = each(
    "Rate | Temp (C) | Hold (minute(s))",
    "Rate | Temp (C) | Hold (min's)",
    "Rate | Temp (C) | Second hold",
    "Rate(s) | Temp(s) (C) | Hold",
    "Second firing: Rate  Kiln's temp (C)  Hold",
    "Hold 0, and it cools in seconds. It's in °C.",
  )
  expect outline("{heading}\n150 | 1280 | 20") == ["150°C/h to 1280°C hold 20!"]
}

import ../rules/scales { Rate }
import ../rules/steps { Pace }
import ./helpers { doubted, doubted_wording, outline, program_for, remarked }
import ./notes { read_notes }

test "a table of From and To gives ramps, and no holds" {
  timed = "From (°C) | To (°C) | Time (h)\n20 | 600 | 6\n600 | 1280 | 4\n1280 | 1100 | 1"
  expect program_for(timed) == "97°C/h to 600°C; 170°C/h to 1280°C; 180°C/h to 1100°C"
  rated = "From (°C) | To (°C) | Rate (°C/h)\n20 | 600 | 100\n600 | 1280 | 150"
  expect program_for(rated) == "100°C/h to 600°C; 150°C/h to 1280°C"
  expect doubted(timed) == [] and doubted(rated) == []
}

test "Time is the ramp's beside a hold, and the hold beside a rate" {
  ramps = "Time (min) | Temp (°C) | Hold (min)\n360 | 600 | 0\n240 | 1280 | 10"
  expect program_for(ramps) == "97°C/h to 600°C; 170°C/h to 1280°C, hold 10 min"
  held = "Rate (°C/h) | Temp (°C) | Time (min)\n150 | 1280 | 10"
  expect program_for(held) == "150°C/h to 1280°C, hold 10 min"
  expect doubted(ramps) == [] and doubted(held) == []
}

test "a Duration beside a rate is left out and marked" {
  notes = "Step | Temp (°C) | Rate (°C/h) | Duration\n1 | 600 | 100 | 5:48\n2 | 1280 | 150 | 4:32"
  expect program_for(notes) == "100°C/h to 600°C; 150°C/h to 1280°C"
  expect doubted(notes) == ["5:48", "4:32"]
}

test "a row's number is no rate" {
  notes = "Seg | Temp (°C) | Hold (min)\n1 | 600 | 0\n2 | 1280 | 10"
  expect outline(notes) == ["full to 600°C", "full to 1280°C hold 10!"]
  expect remarked(notes) == [(:vague_speed, "600"), (:vague_speed, "1280")]
}

// Each column has its own numbers, counted up from `first`, so a step shows where its own came
// from.
table Label | words: Str | unit: Str | first: Int {
  seg       | "Seg"      | ""        | 1
  from      | "From"     | "°C"      | 500
  to        | "To"       | "°C"      | 900
  temp      | "Temp"     | "°C"      | 900
  rate      | "Rate"     | "°C/h"    | 100
  time      | "Time"     | "min"     | 200
  duration  | "Duration" | "min"     | 200
  hold      | "Hold"     | "min"     | 30
  total     | "Total"    | "min"     | 300
  unknown   | "Shelf"    | ""        | 400
}

table Ruling | edge: Str | divider: Str {
  bars       | ""        | " | "
  bordered   | "|"       | "|"
  tabs       | ""        | "\t"
}

type Units = in_label | on_second_line | in_cells
type Rows = Int where 1 <= it <= 3
type Picks = List<Label> where it.size <= 8
data Sheet { picks: Picks, ruling: Ruling, units: Units, rows: Rows }

// There's one target and at least one other column. A row's number comes first.
fn Sheet.labels(self) -> List<Label> {
  var labels = List<Label>()
  for pick in @picks + [Label.to] {
    if labels.all(it => it.first != pick.first) { labels.push(pick) }
  }

  if labels.count(it => it != :unknown) < 2 { labels.push(:hold) }
  labels.sorted_by(it => it != :seg)
}

fn Sheet.line(self, cells: [Text]) -> Text {
  "{@ruling.edge}{cells.join(@ruling.divider)}{@ruling.edge}\n"
}

fn Sheet.heading(self) -> Text {
  is_labeled = @units == :in_label
  words = @labels()
    .map(it => if is_labeled and it.unit != "" { "{it.words} ({it.unit})" } else { "{it.words}" })
  @line(words)
    + if @units == :on_second_line { @line(@labels().map(it => "{it.unit}")) } else { "" }
}

fn Sheet.cell(self, label: Label, row: Int) -> Text {
  "{label.first + row}{if @units == :in_cells { label.unit } else { "" }}"
}

// Gives the columns of the rate, the ramp's time and the hold, by the ticket's rules.
fn uses_of(labels: [Label]) -> (Label?, Label?, Label?) {
  timing = labels.first_where(it => it is :time | :duration)
  (rate, hold) = (labels.first_where(it => it == :rate), labels.first_where(it => it == :hold))
  if rate is not none {
    (rate, none, if hold is none and timing == Label.time { timing } else { hold })
  } else {
    (none, if labels.has(:from) or hold is not none { timing } else { none }, hold)
  }
}

fn step_for(labels: [Label], row: Int) -> (Int, Pace, Int) {
  (rate, ramp, hold) = uses_of(labels)
  pace: Pace = match (rate, ramp) {
    (some(it), _) => :rate(Rate { per_hour: it.first + row, scale: :celsius })
    (_, some(it)) => :over(it.first + row)
    else => :full
  }

  (Label.to.first + row, pace, hold.map(it => it.first + row) else 0)
}

fn steps_in(notes: Str) -> List<(Int, Pace, Int)> {
  read_notes(notes).steps().map(it => (it.target.degrees, it.pace, Int(it.hold)))
}

test "each number is used as its heading says, or else is left out and marked" (sheet: Sheet) {
  labels = sheet.labels()
  (rate, ramp, hold) = uses_of(labels)
  var notes = sheet.heading(), left_out = List<Text>()
  for row in 0..sheet.rows {
    notes += sheet.line(labels.map(it => sheet.cell(it, row)))
    spare = labels.filter(it => it is not :seg | :to | :temp and not [rate, ramp, hold].has(it))
    left_out.append(spare.map(it => sheet.cell(it, row)))
  }

  expect (notes, steps_in(notes)) == (notes, List.filled_by(sheet.rows, it => step_for(labels, it)))

  // A climb with no rate is marked too.
  expect (notes, doubted_wording(notes).filter(it => not it.starts_with("9"))) == (notes, left_out)
}

type Damage = blank | missing | worded | commented | divided

test "a row that doesn't fit is never keyed in against its heading" (
  sheet: Sheet,
  damage: Damage,
  pick: u8,
) {
  labels = sheet.labels()
  var cells = labels.map(it => sheet.cell(it, 0))
  at = Int(pick) % cells.size
  match damage {
    :blank => cells[at] = ""
    :missing => _ = cells.pop()
    :worded => cells[at] += " or so"
    :commented => cells.push("keep an eye on it")
    :divided => cells.push("")
  }

  notes = sheet.heading() + sheet.line(cells)
  (target, pace, hold) = step_for(labels, 0)
  for step in steps_in(notes) {
    expect (notes, step.0) == (notes, target)
    expect (notes, step.1 == :full or step.1 == pace) == (notes, true)
    expect (notes, step.2 == 0 or step.2 == hold) == (notes, true)
  }

  is_whole = steps_in(notes) == [(target, pace, hold)]
  has_lost_cell = damage is :blank | :missing
  expect (notes, is_whole or has_lost_cell or doubted_wording(notes) != []) == (notes, true)
}

test "a heading of From and To comes in many shapes" {
  notes = each(
    "| From | To | Time |\n|-|-|-|\n| °C | °C | h |\n| 20 | 600 | 6 |\n| 600 | 900 | 2 |",
    "Seg\tFrom\tTo\tTime\n\t°C\t°C\th\n1\t20\t600\t6\n2\t600\t900\t2",
    "From (°C) | To | Duration\nRoom | 600 | 6:00\n600 | 900 | 2 h",
    "Start (°C) | End | Hours\n0 | 600 | 6 |\n600 900 2",
    "Initial temp | Final temp (C) | Ramp duration (h) | Notes for the firer\n25 | 600 | 6 |\n600 | 900 | 2 | Watch it",
  )
  expect outline(notes) == ["360 min to 600°C", "120 min to 900°C"] and doubted(notes) == []
}

test "a From is marked if the kiln isn't there, and gives no step" {
  notes = "From (°C) | To (°C) | Time (h)\n100 | 600 | 6\n700 | 900 | 2"
  expect outline(notes) == ["360 min to 600°C", "120 min to 900°C"]
  expect doubted(notes) == ["100", "700"]
}

test "a time that isn't the hold's is never held" {
  label = each("Duration (min)", "Elapsed time", "Start time", "Total time", "Notes")
  notes = "Rate | Temp (C) | {label}\n150 | 1280 | 10"
  expect outline(notes) == ["150°C/h to 1280°C"] and doubted(notes) == ["10"]
}

test "a ramp's time in seconds is left out, and one in hours doesn't take the next cell's minutes" {
  seconds = "Rate | Temp (C) | Hold\n150 | 1280 | 0\n{each("Time (s)", "Ramp (mm:ss)")} | Temp | Hold\n30 | 1100 | 5"
  expect outline(seconds)[1..] == ["full to 1100°C hold 5!"] and doubted(seconds) == ["30"]
  expect outline("Temp (°C) | Time | Hold\n600 | 2 h | 30 min") == ["120 min to 600°C hold 30!"]
}

test "a table is still read if its labels are unusual, or its rows are out of line" {
  notes = each(
    "Rate | Temp (C) | Time at temp\n150 | 1280 | 10",
    "Rate | Temp (C) | Hold duration\n150 | 1280 | 10",
    "Seg | rA | °C | HLd\n1 | 150 | 1280 | 10",
    "Heating | Up to (C) | For\n150 | 1280 | 10",
    "Rate\t\tTemp (C)\tHold\n150\t1280\t10",
    "Seg | Rate | Temp (C) | Hold\n150 | 1280 | 10",
    "Rate | Temp (C) | Hold\n1 | 150 | 1280 | 10",
    "Rate | Temp (C) | Hold (h)\n150C/h | 1280C | hold 0.17",
    "Step | What to do | Notes\n1 | Heat at 150C/h to 1280C, hold 10 min | Melts",
    "Temp (C)\tHold\n1.\n150C/h to 1280, hold 10 min",
  )
  expect outline(notes) == ["150°C/h to 1280°C hold 10!"] and doubted(notes) == []
}

test "a row with no temperature is left out, and costs a later hold its place" {
  notes =
    "| Seg | Rate | Temp (C) | Hold |\n| 1 | 150 | 1280 | 0 |\n| 2 | 150 | | 100 |\nHold 5 min."
  expect outline(notes) == ["150°C/h to 1280°C"] and doubted(notes) == ["2", "150", "100", "5 min"]
}

test "a heading of two columns doesn't run on into its first row" {
  notes = "Total\tTo\n300min\t900°C\n301min\t901°C"
  expect outline(notes) == ["full to 900°C", "full to 901°C"]
}

test "a small first number isn't taken for the row's, to make another column's the target" {
  expect outline("Hold (min)\tTo (°C)\tShelf\n10\t900\t400\tkeep an eye on it") == []
  expect outline("|Hold (min)|Temp (°C)|Total|\n|30|900|300||") == []
}

test "a line of units doesn't replace its heading, even if it's out of line" {
  units = each("\t°C/h\tmin\t\t°C", "°C/h min °C")
  notes = "Seg\tRate\tDuration\tShelf\tTo\n{units}\n1\t100\t\t400\t900"
  expect outline(notes) == ["100°C/h to 900°C"]
}

test "a tab at the start of a row is a blank cell" {
  expect outline("From (°C)\tTo\tTime (h)\n20\t600\t6\n\t1280\t4")[1..] == ["240 min to 1280°C"]
  expect outline("Temp (°C)\tFrom\tTotal\n\t500\t300") == []
}

test "a firing can set out from a warm room, in prose or in a table" {
  (scale, warmest): (Str, Int) = each(("C", 40), ("F", 104))
  rise = "150°{scale}/h to 1280°{scale}"
  for degrees in [warmest, warmest + 1] {
    is_room = degrees == warmest
    prose = "From {degrees}{scale}, 150{scale}/hr to 1280{scale}."
    expect outline(prose) == if is_room { [rise] } else { ["full to {degrees}°{scale}", rise] }
    expect doubted(prose) == if is_room { [] } else { ["{degrees}{scale}"] }

    sheet = "From (°{scale}) | To (°{scale}) | Rate (°{scale}/h)\n{degrees} | 1280 | 150"
    expect outline(sheet) == [rise]
    expect doubted(sheet) == if is_room { [] } else { ["{degrees}"] }
  }
}

test "a whole step in one cell is read, unless its label is a rate's or a temperature's" {
  rows = "1 | 100C/hr to 600C | 0\n2 | 150C/hr to 1280C | 10 min"
  for notes in [rows, "Step | Schedule | Hold\n{rows}"] {
    expect outline(notes) == ["100°C/h to 600°C", "150°C/h to 1280°C hold 10!"]
    expect doubted(notes) == ["0"]
  }

  labeled = "Step | {each("Ramp", "°C")} | Hold\n{rows}"
  expect outline(labeled) == []
  expect doubted(labeled) == ["1", "100C/hr", "600C", "0", "2", "150C/hr", "1280C", "10 min"]
}

test "a heading of From, To and Time is followed only if it's in cells" {
  spaced = "From (°C)  To (°C)  Time (h)\n600  1280  4"
  expect outline(spaced) == ["600°C/h to 1280°C hold 4!"] and doubted(spaced) == []
  expect outline(spaced.replace("  ", " | ")) == ["240 min to 1280°C"]
}

test "prose drops a part of a degree before it asks whether that's a room, and a table doesn't" {
  expect doubted("From 40.5C, 150C/hr to 1280C.") == []
  expect doubted("From (°C) | To (°C) | Rate (°C/h)\n40.5 | 1280 | 150") == ["40.5"]
}

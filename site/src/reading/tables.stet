// Matches the terms of a table's row to its heading's columns. Each matcher gives a column for
// every term, or none if the terms aren't a row.
import ./headings { Heading }
import ./labels { Column, step_parts }
import ./phrases { Meaning, Phrase }
import ./quantities { Term, Unit }
import ./remarks { Reason }
import ./sentence { Sentence }
import ./vocabulary { is_filler, means_full_speed }

const spare = Column { part: :other }

// A line that has as many cells as the heading may leave some blank, or have a comment in one.
pub fn columns_by_cell(line: [Term], heading: Heading) -> List<Column>? {
  if not heading.is_as_wide_as(line) { return none }
  var columns = line.map(it => column_at(it.place.cell, heading)).map(it => {
    if it.part is :start | :unused { it } else { spare }
  })

  for column in heading.columns.filter(it => step_parts.has(it.part) or it.part == :restatement) {
    cell = line.filter(it => is_in(it, column, heading))
    is_worded = column.part == :rate and cell.any(it => means_full_speed(it.text))
    is_plain = cell.all(
      it => is_value(it) or is_punctuation(it.text) or is_filler(it.text) or it.text == "none"
    )
    if not (is_worded or is_plain) or cell.count(is_value) > 1 { return none }
    if line.find_where(it => is_in(it, column, heading) and is_value(it)) is some(at) {
      if not fits(line[at], column, heading) { return none }
      columns[at] = column
    }
  }

  if columns.any(it => it.part == :temperature) { columns } else { none }
}

// Any other row, such as "3  150  1100  0:30", has a value for each column, and may be numbered.
// Two values could be anything, unless they're in cells.
pub fn columns_by_order(row: Sentence, heading: Heading) -> List<Column>? {
  columns = heading.columns.filter(it => it.part is not :number | :unused | :other)
  fewest = if is_in_cells(row.terms, heading) { 2 } else { 3 }
  if columns.size < fewest or not heading.has(:temperature) { return none }
  if match_in_order(row, columns, heading) is some(found) { return found }

  // Under "Temp °F/°C", one term such as "1112F/600C" fills two columns.
  if row.terms.all(it => it.restatements.is_empty()) { return none }
  match_in_order(row, columns.filter(it => it.part != :restatement), heading)
}

fn match_in_order(row: Sentence, order: [Column], heading: Heading) -> List<Column>? {
  var values = List<Int>()
  for at, term in row.terms {
    if is_passed_over(term, heading) { continue }
    if is_value(term) { values.push(at) } else if not is_punctuation(term.text) { return none }
  }

  first = try values.first()
  is_in_number_column =
    heading.is_numbered and row.terms[first].span.start == row.terms[first].place.line
  has_number = values.size > order.size or is_in_number_column
  if has_number and row.is_list_number(first) { _ = values.remove(0) }
  if values.size != order.size { return none }

  var columns = List.filled(row.terms.size, spare)
  for index, at in values {
    if not fits(row.terms[at], order[index], heading) { return none }
    columns[at] = order[index]
  }

  columns
}

// One tab could be a list's, so under a wider heading it takes a line of values alone.
pub fn is_in_cells(line: [Term], heading: Heading) -> Bool {
  place = line[0].place
  heading.has_cells()
    and place.width > 1
    and (place.is_ruled()
      or heading.is_as_wide_as(line)
      or line.all(it => is_value(it) or is_punctuation(it.text)))
}

// Says whether a line that isn't a row cell by cell, but was read as `phrases`, uses each number as
// its heading allows.
pub fn follows_heading(line: [Term], phrases: [Phrase], heading: Heading) -> Bool {
  row = Sentence { terms: line }

  // The first number is only taken to be out of line if that makes sense of all the others.
  may_shift = phrases.all(it => it.reason != Reason.unread or it.span == line[0].span)
  alignments(row, heading, may_shift).any(columns => phrases.all(phrase => {
    at = row.position_of(phrase.span)
    line[at].quantity is none or allows(heading, columns[at], line[at], phrase.meaning)
  }))
}

// Gives the ways that a line's terms could stand under the heading. If it has lost or gained cells,
// those that are filled go with the labels in turn, and just one of the two may be numbered.
fn alignments(row: Sentence, heading: Heading, may_shift: Bool) -> List<List<Column>> {
  var found = List<List<Column>>()
  is_as_wide = heading.is_as_wide_as(row.terms)
  if is_as_wide {
    found.push(row.terms.map(it => column_at(it.place.cell, heading)))
  }

  cells = row.terms
    .filter(it => it.text != ".")
    .chunks_by(it => it.place.cell)
    .map(it => it[0].place.cell)
  has_blank = is_as_wide or any i in 1..cells.size { cells[i] > cells[i - 1] + 1 }
  numbering = Int(heading.columns[0].part == :number) - Int(row.is_small_number(0))
  for shift in [0, if may_shift { numbering } else { 0 }] {
    if (has_blank or shift < 0) and cells.size + shift != heading.columns.size { continue }
    found.push(row.terms.map(term => {
      heading.columns.get(cells.partition_point(it => it < term.place.cell) + shift) else spare
    }))
  }

  found
}

// A table with no column of temperatures may have whole steps under a label such as "Action".
fn allows(heading: Heading, column: Column, term: Term, meaning: Meaning) -> Bool {
  if column.part == :other and not heading.has(:temperature) { return true }
  match meaning {
    :goal(_) => column.part == :temperature
    :tempo(:per_hour(_)) if term.quantity?.unit != Unit.per_hour =>
      column.part == :rate and column.ramp_unit != :time
    :tempo(_) => column.part == :rate
    :hold(_) | :lost_hold => column.part == :hold
    else => true
  }
}

fn column_at(cell: Int, heading: Heading) -> Column {
  found = heading.columns.get(heading.columns.partition_point(it => it.cell < cell))
  if found is some(it) and it.cell == cell { it } else { spare }
}

fn is_in(term: Term, column: Column, heading: Heading) -> Bool {
  term.place.cell == column.cell and not is_passed_over(term, heading)
}

// An aside is in no column, but under a heading "about 3 hours" is an ordinary value.
fn is_passed_over(term: Term, heading: Heading) -> Bool {
  match term.aside {
    none => false
    some(:estimate(estimate)) => not estimate.is_loose or not heading.is_written()
    some(_) => true
  }
}

fn is_value(term: Term) -> Bool { term.quantity is not none or means_full_speed(term.text) }
fn is_punctuation(word: Str) -> Bool { word is "," | "." | ")" | ":" | "-" | "per" }

fn fits(term: Term, column: Column, heading: Heading) -> Bool {
  match (column.part, term.quantity?.unit) {
    (:rate, none | some(:bare | :per_hour)) => true
    (:rate, some(:degrees)) => heading.is_written() and column.ramp_unit != :time
    (:rate, some(:minutes)) => column.ramp_unit == :time
    (:temperature | :start, some(:bare | :degrees | :cone)) => true
    (:hold, some(:bare | :minutes)) => true
    (:restatement, _) => true
    else => false
  }
}

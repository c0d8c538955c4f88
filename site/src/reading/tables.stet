// Matches the terms of a table's row to its heading's columns. Each matcher gives a column for
// every term, or none if the terms aren't a row.
import ./headings { Column, Heading }
import ./quantities { Term }
import ./sentence { Sentence }
import ./vocabulary { is_filler, means_full_speed }

const spare = Column { part: :other }

// A line that has as many cells as the heading may leave some blank, or have a comment in one.
pub fn columns_by_cell(line: [Term], heading: Heading) -> List<Column>? {
  if not line[0].place.is_ruled() or line[0].place.width != heading.width { return none }
  var columns = List.filled(line.size, spare)
  for column in heading.columns {
    cell = line.filter(it => is_in(it, column, heading))
    is_worded = column.part == :rate and cell.any(it => means_full_speed(it.text))
    is_plain = cell.all(
      it => is_value(it) or is_punctuation(it.text) or is_filler(it.text) or it.text == "none"
    )
    if not (is_worded or is_plain) or cell.count(is_value) > 1 { return none }
    if line.find_where(it => is_in(it, column, heading) and is_value(it)) is some(at) {
      if not fits(line[at], column, heading) { return none }
      columns[at] = column
    }
  }

  if columns.any(it => it.part == :temperature) { columns } else { none }
}

// Any other row, such as "3  150  1100  0:30", has a value for each column, and may be numbered.
pub fn columns_by_order(row: Sentence, heading: Heading) -> List<Column>? {
  if match_in_order(row, heading) is some(found) { return found }

  // Under "Temp °F/°C", one term such as "1112F/600C" fills two columns.
  if row.terms.all(it => it.restatements.is_empty()) { return none }
  columns = heading.columns.filter(it => it.part != :restatement)
  match_in_order(row, Heading { ..heading, columns })
}

fn match_in_order(row: Sentence, heading: Heading) -> List<Column>? {
  var values = List<Int>()
  for at, term in row.terms {
    if is_passed_over(term, heading) { continue }
    if is_value(term) { values.push(at) } else if not is_punctuation(term.text) { return none }
  }

  first = try values.first()
  is_in_number_column =
    heading.is_numbered and row.terms[first].span.start == row.terms[first].place.line
  has_number = values.size > heading.columns.size or is_in_number_column
  if has_number and row.is_list_number(first) { _ = values.remove(0) }
  if values.size != heading.columns.size { return none }

  var columns = List.filled(row.terms.size, spare)
  for index, at in values {
    if not fits(row.terms[at], heading.columns[index], heading) { return none }
    columns[at] = heading.columns[index]
  }

  columns
}

fn is_in(term: Term, column: Column, heading: Heading) -> Bool {
  term.place.cell == column.cell and not is_passed_over(term, heading)
}

// An aside is in no column, but under a heading "about 3 hours" is an ordinary value.
fn is_passed_over(term: Term, heading: Heading) -> Bool {
  match term.aside {
    none => false
    some(:estimate(estimate)) => not estimate.is_loose or heading.width == 0
    some(_) => true
  }
}

fn is_value(term: Term) -> Bool { term.quantity is not none or means_full_speed(term.text) }
fn is_punctuation(word: Str) -> Bool { word is "," | "." | ")" | ":" | "-" | "per" }

fn fits(term: Term, column: Column, heading: Heading) -> Bool {
  match (column.part, term.quantity?.unit) {
    (:rate, none | some(:bare | :per_hour)) => true
    (:rate, some(:degrees)) => heading.width > 0 and column.ramp_unit != :time
    (:rate, some(:minutes)) => column.ramp_unit == :time
    (:temperature, some(:bare | :degrees | :cone)) => true
    (:hold, some(:bare | :minutes)) => true
    (:restatement, _) => true
    else => false
  }
}

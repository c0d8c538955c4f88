// Reads a heading whose labels have a cell each, between bars or tabs. It says what every column is
// for, so it needn't name a rate, a temperature and a hold.
import ./headings {
  Column, Heading, Part, column_for, has_number, has_period, is_numbering, longest_heading,
  reads_as_sentence, says_seconds, says_time, step_parts,
}
import ./quantities { Term, scale_named }
import ./vocabulary { means_staying }

// `words` leaves out the units.
data Label { terms: List<Term>, words: List<Text>, column: Column }

pub fn heading_by_cell(written: [Term], above: Heading) -> Heading? {
  line = with_labels_above(written, above) else written
  if is_units_under(line, above) { return none }
  cells = line.filter(it => it.text != ".").chunks_by(it => it.place.cell).map(label_of)
  if not are_labels(cells, line) { return none }
  Heading {
    columns: columns_of(cells),
    width: line[0].place.width,
    is_numbered: is_numbering(line[0].text),
    terms: line,
  }
}

// Gives a heading's second line, such as "°C | °C | h", with each cell after the label that it's
// under.
fn with_labels_above(line: [Term], above: Heading) -> List<Term>? {
  is_second = line.all(it => is_unit(it.text) or it.text is "rate" | "temp" | "time")
  has_room = above.has_cells() and above.terms.size <= longest_heading
  if not is_second or not has_room or line[0].place.width != above.width { return none }
  (above.terms + line).filter(it => it.text != ".").sorted_by(it => it.place.cell)
}

// A line of units can't replace the heading that it's under.
pub fn is_units_under(line: [Term], above: Heading) -> Bool {
  above.has_cells() and line.all(it => is_unit(it.text))
}

fn is_unit(word: Str) -> Bool {
  scale_named(word) is not none
    or word is "deg" | "per" | "an" | "dph" | "in" | "(" | ")" | ":" | "-" | "." | ","
    or word is "hour" | "hh" | "minute" | "mm" | "s" | "ss" | "sec" | "secs" | "seconds"
}

fn label_of(written: [Term]) -> Label {
  terms = written.map(it => if it.text == "duration" { Term { ..it, text: "time" } } else { it })
  words = written.map(it => it.text).filter(it => not is_unit(it))
  column = column_for(terms)
  Label { terms, words, column: Column { ..column, part: part_in_cell(terms, words, column.part) } }
}

// `part` is what the label would be if spaces divided the heading.
fn part_in_cell(terms: [Term], words: [Text], part: Part) -> Part {
  if words.any(it => it is "from" | "start" | "starting" | "initial") {
    return if says_time(terms) or words.has("rate") { :unused } else { :start }
  }

  if words.has("total") { return :unused }
  if words.first() is some(first) and (is_numbering(first) or first is "no" | "number") {
    if part == :other { return :number }
    if words.size == 1 { return :unused }
  }

  // As in "Time at temp" and "Pause".
  is_timed = says_time(terms) and not has_period(terms) and not words.has("ramp")
  if is_timed and words.has("at") { return :hold }
  if part != :temperature and words.any(it => means_staying(it)) { return :hold }

  // As in "What to do".
  is_known = words.last() == "to" or column_for(terms.filter(it => it.text != "to")).part != :other
  if is_known { part } else { :other }
}

// One known label is enough among others, as in "Ring | Temp | Cone", but "Blend | D | E | F" has
// none. One tab could be a list's.
fn are_labels(cells: [Label], line: [Term]) -> Bool {
  known = cells.filter(it => it.column.part != :other)
  if step_parts.all(part => known.any(it => it.column.part == part)) { return true }
  if cells.any(gives_number) { return false }
  [only] = known else return known.size >= 2
  if cells.any(it => it.column.part == :other and it.stand_in() != :other) { return true }
  is_telling = only.column.part != :unused and not (only.words.is_empty() and only.terms.size == 1)
  is_telling and cells.size >= 2 and line[0].place.is_ruled() and not reads_as_sentence(line)
}

// As "Rate: 150" does, but not "Rate (9999 = full)" or "Cone 6".
fn gives_number(label: Label) -> Bool {
  end = label.terms.find_where(it => it.text == "(") else label.terms.size
  has_number(label.terms[..end].filter(it => it.text != "cone"))
}

// A vaguer word only counts if no other label has its part.
fn Label.stand_in(self) -> Part { part_hinted_by(@words.first() else "") }

table part_hinted_by(word: Str) -> Part {
  "ra" or "heating" or "climb" or "slope" or "gradient" or "pace" => :rate
  "end" or "final" or "peak" or "goal" or "top" or "set" or "cone" => :temperature
  "hld" or "for" => :hold
  else           => :other
}

fn columns_of(labels: [Label]) -> List<Column> {
  var columns = labels.map(it => it.column)
  for at, label in labels {
    part = label.stand_in()
    if label.column.part == :other and part != :other and not has(columns, part) {
      columns[at].part = part
    }
  }

  settle_times(edit columns, labels)
  settle_rivals(edit columns, labels)

  // A number under a label that isn't known could be the part that's missing.
  is_partial = has(columns, :temperature) and not step_parts.all(it => has(columns, it))
  start = columns.first_where(it => it.part == :start)?.scale
  for at, label in labels {
    edit column = columns[at]
    if column.part == :temperature and column.scale is none { column.scale = start }
    if column.part == :other and is_partial { column.part = :unused }
    if column.part == :rate and says_seconds(label.terms) { column.part = :unused }
  }

  columns
}

fn has(columns: [Column], part: Part) -> Bool { columns.any(it => it.part == part) }

// A time that doesn't say what it's of goes by the other columns.
fn settle_times(edit columns: List<Column>, labels: [Label]) {
  var times = List<Int>()
  for at, label in labels {
    is_hold = label.stand_in() == :hold or label.words.any(it => it == "at" or means_staying(it))
    if columns[at].part != :hold or is_hold { continue }
    columns[at].part = :unused
    if label.words.all(it => it is "time" | "duration" or is_numbering(it)) { times.push(at) }
  }

  if has(columns, :rate) {
    at = times.first_where(it => not labels[it].words.has("duration")) else return
    if not has(columns, :hold) { columns[at].part = :hold }
  } else if times[..] is [at] and (has(columns, :start) or has(columns, :hold)) {
    columns[at].part = :rate
  }
}

// Of the columns for one part, the first counts, unless a later temperature is plainly the target.
fn settle_rivals(edit columns: List<Column>, labels: [Label]) {
  for part in step_parts {
    rivals = List.filled_by(columns.size, at => at).filter(at => columns[at].part == part)
    target = rivals.first_where(at => {
      part == :temperature and labels[at].words.any(it => it is "to" | "target" | "end" | "final")
    })

    chosen = (if target is none { rivals.first() } else { target }) else continue
    for at in rivals.filter(it => it != chosen) {
      is_restated =
        (columns[chosen].scale, columns[at].scale) is (some(one), some(other)) and one != other
      columns[at].part = if is_restated { :restatement } else { :unused }
    }
  }
}

// Reads a heading whose labels have a cell each, between bars or tabs. It says what every column is
// for, so it needn't name a rate, a temperature and a hold.
import ./headings { Heading, has_number, is_units_under, longest_heading, reads_as_sentence }
import ./labels { Column, Label, Part, is_numbering, is_unit, step_parts }
import ./quantities { Term }

pub fn heading_by_cell(written: [Term], above: Heading) -> Heading? {
  line = with_labels_above(written, above) else written
  if is_units_under(line, above) { return none }
  words = line.filter(it => it.text != ".")
  labels = words.chunks_by(it => it.place.cell).map(terms => Label { terms, is_cell: true })
  columns = labels.map(it => it.column())
  if not are_labels(labels, columns, line) { return none }
  Heading {
    columns: settled(columns, labels),
    is_numbered: is_numbering(line[0].text),
    layout: :in_cells(line[0].place.width, line),
  }
}

// Gives a heading's second line, such as "°C | °C | h", with each cell after the label that it's
// under.
fn with_labels_above(line: [Term], above: Heading) -> List<Term>? {
  :in_cells(_, labels) = above.layout else return none
  is_second = line.all(it => is_unit(it.text) or it.text is "rate" | "temp" | "time")
  if not is_second or labels.size > longest_heading or not above.is_as_wide_as(line) { return none }
  (labels + line).filter(it => it.text != ".").sorted_by(it => it.place.cell)
}

// One known label is enough among others, as in "Ring | Temp | Cone", but "Blend | D | E | F" has
// none. One tab could be a list's.
fn are_labels(labels: [Label], columns: [Column], line: [Term]) -> Bool {
  if step_parts.all(part => has(columns, part)) { return true }
  if labels.any(gives_number) { return false }
  known = columns.count(it => it.part != :other)
  if known != 1 { return known >= 2 }

  only = columns.find_where(it => it.part != :other) else panic("one is known")
  if any at in 0..labels.size { at != only and labels[at].stand_in() != :other } { return true }
  is_lone_unit = labels[only].terms is [term] and is_unit(term.text)
  is_telling = columns[only].part != :unused and not is_lone_unit
  is_telling and labels.size >= 2 and line[0].place.is_ruled() and not reads_as_sentence(line)
}

// As "Rate: 150" does, but not "Rate (9999 = full)" or "Cone 6".
fn gives_number(label: Label) -> Bool {
  end = label.terms.find_where(it => it.text == "(") else label.terms.size
  has_number(label.terms[..end].filter(it => it.text != "cone"))
}

// `columns` has what each label says by itself, and this has them make sense together.
fn settled(take columns: List<Column>, labels: [Label]) -> List<Column> {
  for at, label in labels {
    part = label.stand_in()
    if columns[at].part == :other and part != :other and not has(columns, part) {
      columns[at].part = part
    }
  }

  settle_times(edit columns, labels)
  settle_rivals(edit columns, labels)

  // A number under a label that isn't known could be the part that's missing.
  is_partial = has(columns, :temperature) and not step_parts.all(it => has(columns, it))
  start = columns.first_where(it => it.part == :start)?.scale
  for at, label in labels {
    edit column = columns[at]
    if column.part == :temperature and column.scale is none { column.scale = start }
    if column.part == :other and is_partial { column.part = :unused }
    if column.part == :rate and label.says_seconds() { column.part = :unused }
  }

  columns
}

fn has(columns: [Column], part: Part) -> Bool { columns.any(it => it.part == part) }

// A time that doesn't say what it's of goes by the other columns.
fn settle_times(edit columns: List<Column>, labels: [Label]) {
  var times = List<Int>()
  for at, label in labels {
    if columns[at].part != :hold { continue }
    timing = label.timing()
    if timing != :hold { columns[at].part = :unused }
    if timing is :plain_time | :plain_duration { times.push(at) }
  }

  if has(columns, :rate) {
    at = times.first_where(it => labels[it].timing() == :plain_time) else return
    if not has(columns, :hold) { columns[at].part = :hold }
  } else if times[..] is [at] and (has(columns, :start) or has(columns, :hold)) {
    columns[at].part = :rate
  }
}

// Of the columns for one part, the first counts, unless a later temperature is plainly the target.
fn settle_rivals(edit columns: List<Column>, labels: [Label]) {
  for part in step_parts {
    rivals = List.filled_by(columns.size, at => at).filter(at => columns[at].part == part)
    target = rivals.first_where(at => part == :temperature and labels[at].is_plain_target())
    chosen = (if target is none { rivals.first() } else { target }) else continue
    for at in rivals.filter(it => it != chosen) {
      is_restated =
        (columns[chosen].scale, columns[at].scale) is (some(one), some(other)) and one != other
      columns[at].part = if is_restated { :restatement } else { :unused }
    }
  }
}

// Reads a table's heading: which column is which, and what units their numbers are in.
import ../rules/scales { Scale }
import ./cells { heading_by_cell, is_units_under }
import ./labels { Column, Label, Part, TimeUnit, is_numbering, names_temperature, step_parts }
import ./quantities { Term, scale_named }
import ./vocabulary { is_other_time_unit, is_sentence_word, means_hold }

// `width` counts all the cells, and is 0 if the order is assumed. If bars or tabs divide the
// heading, it keeps its `terms` and has a column for each label. Otherwise it has just a step's.
pub data Heading {
  columns: List<Column>,
  width: Int = 0,
  is_numbered: Bool = false,
  terms: List<Term> = [],
}

// Finding the labels takes far longer as a line grows, and no heading has this many terms.
pub const longest_heading = 200

pub const no_heading = Heading { columns: step_parts.map(part => Column { part }) }

// With no cells to go by, a line that doesn't name all three parts can still give their units. It
// keeps the order of the heading just `above` it.
pub fn heading_in(line: [Term], above: Heading) -> Heading? {
  is_ruled = line[0].place.is_ruled()
  if not is_ruled and (line.size > longest_heading or has_number(line) or reads_as_sentence(line)) {
    return none
  }

  parts = if is_ruled { line.chunks_by(it => it.place.cell) } else { labels_in(line) }
  labels = parts.map(terms => Label { terms })
  if labels.any(is_data) { return none }

  columns = columns_for(labels)
  named = step_parts.count(part => columns.any(it => it.part == part))
  has_cells = is_ruled or (line[0].place.width == 2 and named < step_parts.size)
  if has_cells and heading_by_cell(line, above) is some(found) { return found }
  if named == step_parts.size and not is_units_under(line, above) {
    return Heading { columns, width: line[0].place.width, is_numbered: is_numbering(line[0].text) }
  }

  gives_unit = columns.any(it => it.scale is not none or it.time_unit is not none)
  is_vouched_for =
    above.width > 0 or line.any(it => means_hold(it.text) or names_temperature(it.text))
  is_labels = named > 1 or (is_ruled and is_vouched_for)
  if not gives_unit or not is_labels or has_number(line) or reads_as_sentence(line) { return none }
  Heading { ..above, columns: above.columns.map(it => with_units_from(columns, it)) }
}

// A label may explain itself, as "Rate (9999 = full)" does, but "600" and "Temp: 600" are a step's.
fn is_data(label: Label) -> Bool {
  is_number_alone = label.terms[0].quantity is some(it) and it.unit != :cone
  is_number_alone or (has_number(label.terms) and label.part() == :temperature)
}

// The "an hour" of "degrees an hour" is a quantity too.
pub fn has_number(terms: [Term]) -> Bool {
  terms.any(it => it.quantity is not none and it.text != "an")
}

// The line's end is a full stop too, so one that was written comes just before it.
pub fn reads_as_sentence(line: [Term]) -> Bool {
  words = line.map(it => it.text)
  has_full_stop = words[..] is [.., last, ".", "."]
    and last is not "hour" | "minute" | "sec" | "secs" | "temp" | ")"
  has_full_stop or words.any(word => is_sentence_word(word))
}

// With only spaces between the labels, one ends where a word can't be part of it.
fn labels_in(line: [Term]) -> List<[Term]> {
  var labels = List<[Term]>(), start = 0
  for at in 1..line.size {
    if starts_label(line[start..], at - start) {
      labels.push(line[start..at])
      start = at
    }
  }

  labels + [line[start..]]
}

// `terms` runs from the start of a label to the end of the line.
fn starts_label(terms: [Term], at: Int) -> Bool {
  (label, whole, word) = (Label { terms: terms[..at] }, Label { terms }, terms[at].text)
  part = (Label { terms: terms[at..at + 1] }).part()
  if part == :other or whole.ends_period(at) { return false }
  if is_other_time_unit(word) and (terms[at - 1].text == "per" or not whole.names_seconds(at)) {
    return false
  }

  match (label.part(), part) {
    (:other, _) => false
    (_, :temperature) if scale_named(word) is not none => label.scale() is not none
    (_, :temperature) if not names_temperature(word) => false
    // In "Soak temp  Soak time", the first soak isn't the hold.
    (:hold, :temperature) => not (Label { terms: terms[at..] }).says_hold()
    // In "Ramp time (hours)", the hours aren't a hold's.
    (:rate, :hold) => means_hold(word) or terms[at - 1].text is not "ramp" | "time" | "(" | "in"
    (current, next) => current != next
  }
}

fn columns_for(labels: [Label]) -> List<Column> {
  names_hold = labels.any(label => label.part() == :hold and label.says_hold())
  var columns = List<Column>()
  for label in labels {
    column = label.column()

    // Beside "Hold", a column of "Time" is something else.
    if column.part == :other or (column.part == :hold and names_hold and not label.says_hold()) {
      continue
    }

    match columns.first_where(it => it.part == column.part) {
      none => columns.push(column)
      some(first) if (first.scale, column.scale) is (some(one), some(other)) and one != other =>
        columns.push(Column { ..column, part: :restatement })
      some(_) => continue
    }
  }

  columns
}

fn with_units_from(others: [Column], column: Column) -> Column {
  other = others.first_where(it => it.part == column.part) else return column
  Column {
    ..other,
    cell: column.cell,
    scale: if other.scale is none { column.scale } else { other.scale },
    time_unit: if other.time_unit is none { column.time_unit } else { other.time_unit },
  }
}

// A column with no scale takes its neighbor's. But for the temperatures, a scale that the notes
// have `stated` counts for more than the rates' does.
pub fn Heading.scale_of(self, part: Part, stated: Scale?) -> Scale? {
  rate = @columns.first_where(it => it.part == :rate)?.scale
  temperature = @columns.first_where(it => it.part == :temperature)?.scale
  match (part, rate, temperature) {
    (:rate, some(own), _) | (:rate | :temperature, _, some(own)) => own
    (:temperature, some(neighbors), none) => stated else neighbors
    else => none
  }
}

// Says whether any scale that the temperatures get is the rates'.
pub fn Heading.lends_rates_scale(self, stated: Scale?) -> Bool {
  stated is none and @columns.first_where(it => it.part == :temperature)?.scale is none
}

pub fn Heading.hold_unit(self) -> TimeUnit? {
  @columns.first_where(it => it.part == :hold)?.time_unit
}

pub fn Heading.has(self, part: Part) -> Bool { @columns.any(it => it.part == part) }
pub fn Heading.has_cells(self) -> Bool { not @terms.is_empty() }

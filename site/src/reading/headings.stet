// Reads a table's heading: which column is which, and what units their numbers are in.
import ../rules/scales { Scale }
import ./cells { heading_by_cell }
import ./labels { Column, Label, Part, TimeUnit, is_unit, step_parts }
import ./quantities { Term }
import ./spaced { heading_by_order, labels_between_spaces }
import ./vocabulary { is_sentence_word }

pub type Layout =
  // No heading has been written, so a row is taken to be a rate, a temperature and a hold.
  | assumed
  // The heading names those three, and a row has them in its order. It has no other columns.
  | in_order
  // Bars or tabs divide the heading into `width` cells, and it has a column for each label. Its
  // `terms` are kept in case their units are on the next line.
  | in_cells(width: Int, terms: List<Term>)

pub data Heading { layout: Layout, columns: List<Column>, is_numbered: Bool = false }

// Finding the labels takes far longer as a line grows, and no heading has this many terms.
pub const longest_heading = 200

pub const no_heading = Heading {
  layout: :assumed,
  columns: step_parts.map(part => Column { part }),
}

// A line is read cell by cell if it has cells and they're labels, and otherwise by its order.
// `above` is the heading on the line before, if there's one.
pub fn heading_in(line: [Term], above: Heading) -> Heading? {
  labels = try labels_in(line)
  if is_in_own_cells(line, labels) and heading_by_cell(line, above) is some(found) { return found }
  heading_by_order(line, labels, above)
}

// Gives none if the line is plainly prose or a row.
fn labels_in(line: [Term]) -> List<Label>? {
  labels = if line[0].place.is_ruled() {
    line.chunks_by(it => it.place.cell).map(terms => Label { terms })
  } else if line.size > longest_heading or has_number(line) or reads_as_sentence(line) {
    return none
  } else {
    labels_between_spaces(line)
  }

  if labels.any(is_data) { none } else { labels }
}

// One tab could be a list's, so it makes two cells only if the labels don't name a whole step.
fn is_in_own_cells(line: [Term], labels: [Label]) -> Bool {
  place = line[0].place
  place.is_ruled()
    or (place.width == 2 and not step_parts.all(part => labels.any(it => it.part() == part)))
}

// A label may explain itself, as "Rate (9999 = full)" does, but "600" and "Temp: 600" are a step's.
fn is_data(label: Label) -> Bool {
  is_number_alone = label.terms[0].quantity is some(it) and it.unit != :cone
  is_number_alone or (has_number(label.terms) and label.part() == :temperature)
}

// The "an hour" of "degrees an hour" is a quantity too.
pub fn has_number(terms: [Term]) -> Bool {
  terms.any(it => it.quantity is not none and it.text != "an")
}

// The line's end is a full stop too, so one that was written comes just before it.
pub fn reads_as_sentence(line: [Term]) -> Bool {
  words = line.map(it => it.text)
  has_full_stop = words[..] is [.., last, ".", "."]
    and last is not "hour" | "minute" | "sec" | "secs" | "temp" | ")"
  has_full_stop or words.any(word => is_sentence_word(word))
}

// A line of units can't replace the heading that it's under.
pub fn is_units_under(line: [Term], above: Heading) -> Bool {
  above.has_cells() and line.all(it => is_unit(it.text))
}

// A column with no scale takes its neighbor's. But for the temperatures, a scale that the notes
// have `stated` counts for more than the rates' does.
pub fn Heading.scale_of(self, part: Part, stated: Scale?) -> Scale? {
  rate = @columns.first_where(it => it.part == :rate)?.scale
  temperature = @columns.first_where(it => it.part == :temperature)?.scale
  match (part, rate, temperature) {
    (:rate, some(own), _) | (:rate | :temperature, _, some(own)) => own
    (:temperature, some(neighbors), none) => stated else neighbors
    else => none
  }
}

// Says whether any scale that the temperatures get is the rates'.
pub fn Heading.lends_rates_scale(self, stated: Scale?) -> Bool {
  stated is none and @columns.first_where(it => it.part == :temperature)?.scale is none
}

pub fn Heading.hold_unit(self) -> TimeUnit? {
  @columns.first_where(it => it.part == :hold)?.time_unit
}

pub fn Heading.has(self, part: Part) -> Bool { @columns.any(it => it.part == part) }
pub fn Heading.is_written(self) -> Bool { @layout is not :assumed }
pub fn Heading.has_cells(self) -> Bool { @layout is :in_cells(_, _) }

// Says whether the heading is in cells, and the line has as many.
pub fn Heading.is_as_wide_as(self, line: [Term]) -> Bool {
  @layout is :in_cells(width, _) and width == line[0].place.width
}

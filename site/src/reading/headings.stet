// Reads a table's heading: which column is which, and what units their numbers are in.
import ../rules/scales { Scale }
import ./cells { heading_by_cell, is_units_under }
import ./quantities { Term, scale_named }
import ./sentence { Sentence }
import ./vocabulary { is_other_time_unit, is_sentence_word, means_hold }

// The first three are in the order of a step. A restatement repeats a column in the other scale.
// `start` is "From", and `number` is the row's. No step may take a number from those, or from an
// `unused` column. The heading says nothing of an `other` one.
pub type Part = rate | temperature | hold | restatement | start | number | unused | other

// "Hold (h:mm)" is a clock, and "Hold (mm:ss)" is in seconds.
pub type TimeUnit = hours | minutes | clock | seconds

// These are "Rate (°C/hr)", "Rate (°C/min)" and "Ramp (hours)".
pub type RampUnit = per_hour | per_minute | time

pub data Column {
  part: Part,
  cell: Int = 0,
  scale: Scale? = none,
  time_unit: TimeUnit? = none,
  ramp_unit: RampUnit = :per_hour,
}

// `width` counts all the cells, and is 0 if the order is assumed. If bars or tabs divide the
// heading, it keeps its `terms` and has a column for each label. Otherwise it has just a step's.
pub data Heading {
  columns: List<Column>,
  width: Int = 0,
  is_numbered: Bool = false,
  terms: List<Term> = [],
}

// Finding the labels takes far longer as a line grows, and no heading has this many terms.
pub const longest_heading = 200

pub const step_parts: List<Part> = [:rate, :temperature, :hold]

pub const no_heading = Heading { columns: step_parts.map(part => Column { part }) }

// With no cells to go by, a line that doesn't name all three parts can still give their units. It
// keeps the order of the heading just `above` it.
pub fn heading_in(line: [Term], above: Heading) -> Heading? {
  is_ruled = line[0].place.is_ruled()
  if not is_ruled and (line.size > longest_heading or has_number(line) or reads_as_sentence(line)) {
    return none
  }

  labels = if is_ruled { line.chunks_by(it => it.place.cell) } else { labels_in(line) }
  if labels.any(is_data) { return none }

  columns = columns_for(labels)
  named = step_parts.count(part => columns.any(it => it.part == part))
  has_cells = is_ruled or (line[0].place.width == 2 and named < step_parts.size)
  if has_cells and heading_by_cell(line, above) is some(found) { return found }
  if named == step_parts.size and not is_units_under(line, above) {
    return Heading { columns, width: line[0].place.width, is_numbered: is_numbering(line[0].text) }
  }

  gives_unit = columns.any(it => it.scale is not none or it.time_unit is not none)
  is_vouched_for = above.width > 0 or says_hold(line) or line.any(it => names_temperature(it.text))
  is_labels = named > 1 or (is_ruled and is_vouched_for)
  if not gives_unit or not is_labels or has_number(line) or reads_as_sentence(line) { return none }
  Heading { ..above, columns: above.columns.map(it => it.with_units_from(columns)) }
}

pub fn is_numbering(word: Str) -> Bool { word is "seg" | "segment" | "step" | "stage" }

// A label may explain itself, as "Rate (9999 = full)" does, but "600" and "Temp: 600" are a step's.
fn is_data(label: [Term]) -> Bool {
  is_number_alone = label[0].quantity is some(it) and it.unit != :cone
  is_number_alone or (has_number(label) and part_of(label) == :temperature)
}

// The "an hour" of "degrees an hour" is a quantity too.
pub fn has_number(terms: [Term]) -> Bool {
  terms.any(it => it.quantity is not none and it.text != "an")
}

// The line's end is a full stop too, so one that was written comes just before it.
pub fn reads_as_sentence(line: [Term]) -> Bool {
  words = line.map(it => it.text)
  has_full_stop = words[..] is [.., last, ".", "."]
    and last is not "hour" | "minute" | "sec" | "secs" | "temp" | ")"
  has_full_stop or words.any(word => is_sentence_word(word))
}

// With only spaces between the labels, one ends where a word can't be part of it.
fn labels_in(line: [Term]) -> List<[Term]> {
  var labels = List<[Term]>(), start = 0
  for at in 1..line.size {
    if starts_label(line[start..], at - start) {
      labels.push(line[start..at])
      start = at
    }
  }

  labels + [line[start..]]
}

// `terms` runs from the start of a label to the end of the line.
fn starts_label(terms: [Term], at: Int) -> Bool {
  (label, word) = (terms[..at], terms[at].text)
  part = part_of([terms[at]])
  if part == :other or is_period(terms, at) { return false }
  if is_other_time_unit(word) and (terms[at - 1].text == "per" or not names_seconds(terms, at)) {
    return false
  }

  match (part_of(label), part) {
    (:other, _) => false
    (_, :temperature) if scale_named(word) is not none => scale_in(label) is not none
    (_, :temperature) if not names_temperature(word) => false
    // In "Soak temp  Soak time", the first soak isn't the hold.
    (:hold, :temperature) => not says_hold(terms[at..])
    // In "Ramp time (hours)", the hours aren't a hold's.
    (:rate, :hold) => means_hold(word) or terms[at - 1].text is not "ramp" | "time" | "(" | "in"
    (current, next) => current != next
  }
}

fn columns_for(labels: [[Term]]) -> List<Column> {
  names_hold = labels.any(label => part_of(label) == :hold and says_hold(label))
  var columns = List<Column>()
  for label in labels {
    column = column_for(label)

    // Beside "Hold", a column of "Time" is something else.
    if column.part == :other or (column.part == :hold and names_hold and not says_hold(label)) {
      continue
    }

    match columns.first_where(it => it.part == column.part) {
      none => columns.push(column)
      some(first) if (first.scale, column.scale) is (some(one), some(other)) and one != other =>
        columns.push(Column { ..column, part: :restatement })
      some(_) => continue
    }
  }

  columns
}

pub fn column_for(label: [Term]) -> Column {
  part = part_of(label)
  time_unit = if part == :hold { hold_unit_in(label) } else { time_unit_in(label) }
  is_of_degrees =
    label.any(it => it.text is "rate" | "speed" | "deg") or scale_in(label) is not none
  ramp_unit: RampUnit = if has_period(label) {
    if time_unit == TimeUnit.minutes { :per_minute } else { :per_hour }
  } else if says_time(label) and not is_of_degrees {
    :time
  } else {
    :per_hour
  }

  Column { part, cell: label[0].place.cell, scale: scale_in(label), time_unit, ramp_unit }
}

fn part_of(label: [Term]) -> Part {
  says_ramp = label.any(it => it.text == "ramp")
  says_target = label.any(it => names_temperature(it.text) or it.text == "to")
  says_degrees = says_target or scale_in(label) is not none or label.any(it => it.text == "deg")
  if label.any(it => it.text is "start" | "from" | "total") { return :other }
  if says_hold(label) {
    is_timed = says_time(label) or says_seconds(label)
    return if says_degrees and not is_timed { :temperature } else { :hold }
  }

  if has_period(label) or label.any(it => it.text is "rate" | "speed") { return :rate }
  if says_time(label) {
    return if says_ramp or says_degrees { :rate } else { :hold }
  }

  if says_ramp and not says_target { return :rate }
  if says_degrees { :temperature } else if says_seconds(label) { :hold } else { :other }
}

fn names_temperature(word: Str) -> Bool { word is "temp" | "temperature" | "target" | "setpoint" }
fn says_hold(label: [Term]) -> Bool { label.any(it => means_hold(it.text)) }

pub fn says_time(label: [Term]) -> Bool {
  label.any(it => it.text == "time") or time_unit_in(label) is not none
}

pub fn has_period(label: [Term]) -> Bool {
  any at in 0..label.size { is_period(label, at) }
}

// Finds the end of "per hour", "an hour" or "per minute", but not of "hr/min".
fn is_period(terms: [Term], at: Int) -> Bool {
  match terms[..at + 1].last_items(3).map(it => it.text) {
    ["hour", "per", _] => false
    [.., "per", "hour" | "minute"] | [.., "an" | "dph"] => true
    else => false
  }
}

fn scale_in(label: [Term]) -> Scale? { label.filter_map(it => scale_named(it.text)).first() }

// The 1:30 under "Hold (h:mm:ss)" is still on a clock.
pub fn hold_unit_in(terms: [Term]) -> TimeUnit? {
  unit = time_unit_in(terms)
  if unit is none | some(:minutes) and says_seconds(terms) { :seconds } else { unit }
}

pub fn says_seconds(terms: [Term]) -> Bool {
  any at in 0..terms.size { names_seconds(terms, at) }
}

// "Second hold", "kiln's" and "minute(s)" don't name them.
pub fn names_seconds(terms: [Term], at: Int) -> Bool {
  label = Sentence { terms }
  match label.word(at) {
    "sec" | "secs" | "seconds" | "ss" => true
    "second" => label.word(at + 1) is "" | "." | ")"
    "s" if label.word(at - 1) == "(" and at >= 2 => {
      is_plural = terms[at - 2].span.end == terms[at - 1].span.start
      not is_plural or means_hold(label.word(at - 2)) or label.word(at - 2) == "time"
    }
    "s" => label.word(at - 1) is not "'" | "’"
    else => false
  }
}

fn time_unit_in(terms: [Term]) -> TimeUnit? {
  match (terms.any(it => it.text is "hour" | "hh"), terms.any(it => it.text is "minute" | "mm")) {
    (true, true) => :clock
    (true, false) => :hours
    (false, true) => :minutes
    (false, false) => none
  }
}

fn Column.with_units_from(self, others: [Column]) -> Column {
  other = others.first_where(it => it.part == @part) else return self
  Column {
    ..other,
    cell: @cell,
    scale: if other.scale is none { @scale } else { other.scale },
    time_unit: if other.time_unit is none { @time_unit } else { other.time_unit },
  }
}

// A column with no scale takes its neighbor's. But for the temperatures, a scale that the notes
// have `stated` counts for more than the rates' does.
pub fn Heading.scale_of(self, part: Part, stated: Scale?) -> Scale? {
  rate = @columns.first_where(it => it.part == :rate)?.scale
  temperature = @columns.first_where(it => it.part == :temperature)?.scale
  match (part, rate, temperature) {
    (:rate, some(own), _) | (:rate | :temperature, _, some(own)) => own
    (:temperature, some(neighbors), none) => stated else neighbors
    else => none
  }
}

// Says whether any scale that the temperatures get is the rates'.
pub fn Heading.lends_rates_scale(self, stated: Scale?) -> Bool {
  stated is none and @columns.first_where(it => it.part == :temperature)?.scale is none
}

pub fn Heading.hold_unit(self) -> TimeUnit? {
  @columns.first_where(it => it.part == :hold)?.time_unit
}

pub fn Heading.has(self, part: Part) -> Bool { @columns.any(it => it.part == part) }
pub fn Heading.has_cells(self) -> Bool { not @terms.is_empty() }

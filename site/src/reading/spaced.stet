// Reads a heading that has no cells to go by, such as "Rate  Temp  Hold". All that it can give is
// the order of a step's three columns, and their units.
import ./headings { Heading, has_number, is_units_under, reads_as_sentence }
import ./labels { Column, Label, is_numbering, names_temperature, step_parts }
import ./quantities { Term, scale_named }
import ./vocabulary { is_other_time_unit, means_hold }

// A line that doesn't name all three parts can still give their units. It then keeps the layout of
// the heading just `above` it.
pub fn heading_by_order(line: [Term], labels: [Label], above: Heading) -> Heading? {
  columns = columns_for(labels)
  named = step_parts.count(part => columns.any(it => it.part == part))
  if named == step_parts.size and not is_units_under(line, above) {
    return Heading { columns, layout: :in_order, is_numbered: is_numbering(line[0].text) }
  }

  gives_unit = columns.any(it => it.scale is not none or it.time_unit is not none)
  is_vouched_for =
    above.is_written() or line.any(it => means_hold(it.text) or names_temperature(it.text))
  is_labels = named > 1 or (line[0].place.is_ruled() and is_vouched_for)
  if not gives_unit or not is_labels or has_number(line) or reads_as_sentence(line) { return none }
  Heading { ..above, columns: above.columns.map(it => with_units(it, columns)) }
}

// With only spaces between the labels, one ends where a word can't be part of it.
pub fn labels_between_spaces(line: [Term]) -> List<Label> {
  var labels = List<Label>(), start = 0
  for at in 1..line.size {
    if starts_label(line[start..], at - start) {
      labels.push(Label { terms: line[start..at] })
      start = at
    }
  }

  labels + [Label { terms: line[start..] }]
}

// `terms` runs from the start of a label to the end of the line.
fn starts_label(terms: [Term], at: Int) -> Bool {
  (label, whole, word) = (Label { terms: terms[..at] }, Label { terms }, terms[at].text)
  part = (Label { terms: terms[at..at + 1] }).part()
  if part == :other or whole.ends_period(at) { return false }
  if is_other_time_unit(word) and (terms[at - 1].text == "per" or not whole.names_seconds(at)) {
    return false
  }

  match (label.part(), part) {
    (:other, _) => false
    (_, :temperature) if scale_named(word) is not none => label.scale() is not none
    (_, :temperature) if not names_temperature(word) => false
    // In "Soak temp  Soak time", the first soak isn't the hold.
    (:hold, :temperature) => not (Label { terms: terms[at..] }).says_hold()
    // In "Ramp time (hours)", the hours aren't a hold's.
    (:rate, :hold) => means_hold(word) or terms[at - 1].text is not "ramp" | "time" | "(" | "in"
    (current, next) => current != next
  }
}

fn columns_for(labels: [Label]) -> List<Column> {
  names_hold = labels.any(label => label.part() == :hold and label.says_hold())
  var columns = List<Column>()
  for label in labels {
    column = label.column()

    // Beside "Hold", a column of "Time" is something else.
    if column.part == :other or (column.part == :hold and names_hold and not label.says_hold()) {
      continue
    }

    match columns.first_where(it => it.part == column.part) {
      none => columns.push(column)
      some(first) if (first.scale, column.scale) is (some(one), some(other)) and one != other =>
        columns.push(Column { ..column, part: :restatement })
      some(_) => continue
    }
  }

  columns
}

fn with_units(column: Column, others: [Column]) -> Column {
  other = others.first_where(it => it.part == column.part) else return column
  Column {
    ..other,
    cell: column.cell,
    scale: if other.scale is none { column.scale } else { other.scale },
    time_unit: if other.time_unit is none { column.time_unit } else { other.time_unit },
  }
}

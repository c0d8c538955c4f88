// Reads the cells of a table, once each has been given its column.
import ./asides { read_aside }
import ./headings { has_number }
import ./holds { Passage }
import ./labels { Column }
import ./legend { Legend }
import ./lengths { hold_of, minutes_of }
import ./phrases { Phrase, Verdict, full_speed_rate, hourly_rate_of, phrase_of, rate_of }
import ./quantities { Term, scale_named }
import ./sentence { Sentence }
import ./survey { Survey }

// The scale of a table's temperatures counts as stated, for any prose around it.
pub fn read_heading(legend: Legend, line: [Term]) -> List<Phrase> {
  scale = legend.heading.scale_of(:temperature, legend.scale)
  line.map(term => match (scale, scale_named(term.text)) {
    (some(_), some(_)) => Phrase {
      ..phrase_of(term, (:scale, none), scale),
      has_rates_scale: legend.heading.lends_rates_scale(legend.scale),
    }
    else => phrase_of(term, (:pause, if has_number([term]) { :unread } else { none }))
  })
}

pub fn read_row(edit legend: Legend, row: Sentence, columns: [Column]) -> List<Phrase> {
  var phrases = List<Phrase>()
  for at, term in row.terms {
    own = term.quantity?.scale
    scale = if own is none { legend.heading.scale_of(columns[at].part, legend.scale) } else { own }
    phrase = phrase_of(term, read_cell(edit legend, row, at, columns[at]), scale)
    is_lent = own is none and legend.heading.lends_rates_scale(legend.scale)
    phrases.push(Phrase {
      ..phrase,
      reach: :ahead,
      has_rates_scale: phrase.has_rates_scale or is_lent,
    })
  }

  // A row's hold has its temperature beside it, so it's never left out.
  _ = legend.course.follow(Passage { sentence: row, phrases }, Survey(row))
  columns.sorted_indexes((a, b) => Int(a.part) < Int(b.part)).map(at => phrases[at])
}

fn read_cell(edit legend: Legend, row: Sentence, at: Int, column: Column) -> Verdict {
  term = row.terms[at]
  if term.aside is not none and column.part == :other { return read_aside(term) }
  quantity = term.quantity else {
    if column.part == :rate { return (:tempo(:full), none) }
    return (:pause, if term.text is "repeat" | "twice" { :repeat } else { none })
  }

  is_by_heading = quantity.unit != :per_hour and quantity.amount != full_speed_rate
  match column.part {
    :rate if is_by_heading and column.ramp_unit == :time => {
      (minutes, reason) = minutes_of(term, quantity, column.time_unit)
      (:tempo(:over(minutes)), reason)
    }
    :rate if is_by_heading and column.ramp_unit == :per_minute =>
      (rate_of(quantity.amount * 60.0), none)
    :rate => hourly_rate_of(term, quantity.amount)
    :temperature => (:goal(:to(quantity.amount)), if quantity.unit == :cone { :cone } else { none })
    :hold => hold_of(
      term,
      quantity,
      if column.time_unit is none { legend.hold_unit } else { column.time_unit },
    )
    :restatement => (:nothing, :description)
    :start
      if legend.course.sets_out_from(
        quantity,
        legend.heading.scale_of(:temperature, legend.scale),
      ) => (:nothing, :description)
    :start => (:nothing, :other_start)
    :unused => (:nothing, :unsettled)
    :number | :other if row.is_list_number(at) => legend.read_list_number(quantity.amount)
    :number | :other => (:nothing, :unread)
  }
}

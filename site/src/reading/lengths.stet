// Turns a hold or a ramp's time into minutes, by its own unit or the one that the notes have given.
import ./labels { TimeUnit }
import ./phrases { Verdict }
import ./quantities { Quantity, Term, Unit, clock_minutes, decimal_places }
import ./remarks { Reason }

pub fn hold_of(term: Term, quantity: Quantity, unit: TimeUnit?) -> Verdict {
  if unit == TimeUnit.seconds and quantity.amount != 0.0 and not has_time_unit(term) {
    return (:lost_hold, :other_unit)
  }

  if has_part_of_hour(term, quantity) and unit is none | some(:clock) {
    return (:hold(quantity.amount * 60.0), :decimal_hours)
  }

  (minutes, reason) = minutes_of(term, quantity, unit)
  (:hold(minutes), reason)
}

// These are 1.5, 1½ and 1-1.5, but 1.30 is on a controller's clock.
fn has_part_of_hour(term: Term, quantity: Quantity) -> Bool {
  if quantity.unit != :bare or quantity.amount == 0.0 { return false }
  match decimal_places(term.text) {
    0 => quantity.ends_in_fraction or quantity.amount != quantity.amount.floor()
    places => places == 1
  }
}

// "10:00" has none, but "10:00 h" does.
fn has_time_unit(term: Term) -> Bool {
  is_just_clock = term.text.has(':') and term.span.end - term.span.start == term.text.size
  term.quantity?.unit == Unit.minutes and not is_just_clock
}

// `unit` is the one that the notes have given for a bare number.
pub fn minutes_of(term: Term, quantity: Quantity, unit: TimeUnit?) -> (F64, Reason?) {
  amount = quantity.amount
  if quantity.unit == :minutes or amount == 0.0 or unit == TimeUnit.minutes {
    return (amount, none)
  }

  if unit == TimeUnit.hours { return (amount * 60.0, none) }
  if clock_minutes(term.text, '.') is some(minutes) { return (minutes, :hours_and_minutes) }
  (amount, :minutes)
}

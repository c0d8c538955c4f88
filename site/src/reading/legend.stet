// What the notes have said so far about how to read their numbers.
import ../rules/scales { Scale }
import ./headings { Heading, no_heading }
import ./holds { Course }
import ./labels { TimeUnit }
import ./lengths { hold_of }
import ./phrases { Verdict }
import ./quantities { Quantity, Term }

pub data Legend {
  heading: Heading = no_heading,
  scale: Scale? = none,
  hold_unit: TimeUnit? = none,
  list_number: F64 = 0.0,
  course: Course = Course(),
}

// A number that's out of sequence may be a temperature, as in "50 for 3 hours".
pub fn Legend.read_list_number(edit self, number: F64) -> Verdict {
  is_in_sequence = number == replace(edit @list_number, number) + 1.0
  is_numbering = number == number.floor() and (is_in_sequence or number < F64(Scale.celsius.room))
  (:pause, if is_numbering { none } else { :unread })
}

// A row that doesn't fit its heading is read as prose, but its hold is still in the heading's unit.
pub fn Legend.read_hold(self, term: Term, quantity: Quantity) -> Verdict {
  unit = if term.place.is_ruled() { @heading.hold_unit() } else { none }
  hold_of(term, quantity, if unit is none { @hold_unit } else { unit })
}

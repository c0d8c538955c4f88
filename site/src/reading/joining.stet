// Joins hours to the minutes after them, where only their use shows that they're one time.
import ./phrases { phrases_in }
import ./quantities { Quantity, Term }
import ./tokens { Span }

// The notes are first read with the hours and the minutes apart.
pub fn with_minutes_joined(terms: [Term]) -> List<Term> {
  if not terms.any(has_parted_minutes) { return terms }
  apart = Map.of(phrases_in(terms), it => (it.span.start, it.meaning))
  var joined = List<Term>(), at = 0
  while at < terms.size {
    // In "to 600 in 4 hours, 10 min", the minutes are a hold and the hours aren't.
    is_one_time = has_parted_minutes(terms[at])
      and apart.get(terms[at].span.start) is some(:hold(_) | :lost_hold)
      and apart.get(terms[at + 2].span.start) is not some(:tempo(_))
    joined.push(if is_one_time { sum_of(terms[at], terms[at + 2]) } else { terms[at] })
    at += if is_one_time { 3 } else { 1 }
  }

  joined
}

fn has_parted_minutes(term: Term) -> Bool { term.quantity?.has_parted_minutes == true }

// The tag is the minutes', since that's where a lock is written.
fn sum_of(hours: Term, minutes: Term) -> Term {
  (some(first), some(second)) = (hours.quantity, minutes.quantity) else panic("both are times")
  Term {
    ..hours,
    quantity: Quantity { ..first, amount: first.amount + second.amount, has_parted_minutes: false },
    span: Span { start: hours.span.start, end: minutes.span.end },
    tag: minutes.tag,
    may_end_sentence: minutes.may_end_sentence,
    restatements: hours.restatements + minutes.restatements,
  }
}

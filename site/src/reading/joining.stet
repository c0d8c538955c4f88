// Joins hours to the minutes after them, where only their use shows that they're one time.
import ./drafts { drafts_in }
import ./phrases { Phrase }
import ./phrasing { phrases_in }
import ./quantities { Quantity, Term }
import ./sentence { Sentence }
import ./tokens { Span }

// The notes are first read with the hours and the minutes apart.
pub fn with_minutes_joined(terms: [Term]) -> List<Term> {
  if not terms.any(has_parted_minutes) { return terms }
  phrases = phrases_in(terms)
  meanings = Map.of(phrases, it => (it.span.start, it.meaning))
  placed = placed_holds(phrases, Sentence { terms })
  var joined = List<Term>(), at = 0
  while at < terms.size {
    is_one_time = has_parted_minutes(terms[at]) and {
      (hours, minutes) = (terms[at].span.start, terms[at + 2].span.start)
      if terms[at + 1].text == "and" {
        not (placed.has(hours) and placed.has(minutes))
      } else {
        // In "to 600 in 4 hours, 10 min", the minutes are a hold and the hours aren't.
        meanings.get(hours) is some(:hold(_) | :lost_hold)
          and meanings.get(minutes) is not some(:tempo(_))
      }
    }

    joined.push(if is_one_time { sum_of(terms[at], terms[at + 2]) } else { terms[at] })
    at += if is_one_time { 3 } else { 1 }
  }

  joined
}

// Gives the offset of each hold that has a temperature of its own in its sentence, with no "then"
// between them.
fn placed_holds(phrases: [Phrase], notes: Sentence) -> Set<Int> {
  var placed = Set<Int>()
  for draft in drafts_in(phrases) {
    (some(goal), some(hold)) = (draft.goal, draft.hold) else continue
    (one, other) = (notes.position_of(goal.span), notes.position_of(hold.span))
    between = notes.terms[min(one, other)..max(one, other)]
    if between.any(it => it.text is "." | "then" or it.may_end_sentence) { continue }
    _ = placed.add(hold.span.start)
  }

  placed
}

fn has_parted_minutes(term: Term) -> Bool { term.quantity?.has_parted_minutes == true }

// The tag is the minutes', since that's where a lock is written.
fn sum_of(hours: Term, minutes: Term) -> Term {
  (some(first), some(second)) = (hours.quantity, minutes.quantity) else panic("both are times")
  Term {
    ..hours,
    quantity: Quantity { ..first, amount: first.amount + second.amount, has_parted_minutes: false },
    span: Span { start: hours.span.start, end: minutes.span.end },
    tag: minutes.tag,
    may_end_sentence: minutes.may_end_sentence,
    restatements: hours.restatements + minutes.restatements,
  }
}

// Finds the asides in the notes, such as "(the climb takes 8 hours)" and "or 30 for large pots".
// The steps are read from the other terms, so nothing in an aside can become a hold or a step, or
// part one from the other.
import ./choices { choice_link }
import ./estimates { Estimate, direction_in, is_of_whole, is_total, marker_of }
import ./phrases { Verdict }
import ./quantities { Term, scale_named }
import ./remarks { Reason }
import ./sentence { Sentence }
import ./tokens { Span, full_stop }
import ./vocabulary { begins_advice, means_hold, means_taking }

// An aside is built around one time, and the `rest` of its terms go with that.
pub type Aside = estimate(Estimate) | choice | rest

pub fn with_asides_found(written: [Term]) -> List<Term> {
  terms = with_stops_restored(written)
  notes = Sentence { terms }
  var found = terms.map(it => it)
  for at, term in terms {
    quantity = term.quantity else continue
    if found[at].aside is not none { continue }
    link = choice_link(Sentence { terms: found }, at)
    marker = (if link is none { marker_of(notes, at) } else { link }) else continue
    (start, end) = extent_of(notes, at, marker)
    for other in start..end { found[other].aside = :rest }
    if link is not none {
      found[at].aside = :choice
      continue
    }

    aside = Sentence { terms: terms[start..end] }
    found[at].aside = :estimate(Estimate {
      minutes: quantity.amount,
      span: term.span,
      is_total: is_total(notes.word(marker)) or is_of_whole(aside),
      is_loose: notes.word(marker) == "about" and notes.word(start) != "(",
      direction: direction_in(aside),
    })
  }

  found
}

// In "this takes 8 hours. cool to 1100", the dot has to keep the estimate from the next step.
fn with_stops_restored(terms: [Term]) -> List<Term> {
  var restored = List<Term>()
  for term in terms {
    restored.push(term)
    if not term.may_end_sentence { continue }
    if marker_of(Sentence { terms: restored }, restored.size - 1) is none { continue }
    span = Span { start: term.tag.span.end, end: term.tag.span.end + 1 }
    restored.push(Term { text: full_stop, quantity: none, span, place: term.place, tag: term.tag })
  }

  restored
}

// An aside takes in its brackets, or else the words beside it, if they say nothing else. `marker`
// is the word that gave it away.
fn extent_of(notes: Sentence, at: Int, marker: Int) -> (Int, Int) {
  (start, end) = notes.stretch(at)
  if brackets_around(notes, at) is some((open, close)) {
    // The temperature in "cone 10 (1285C, about 9 hours)" or "heat (about 4 hours to 600)" is real.
    is_remark = notes.unit(open - 1) is not none and not notes.is_temperature(open + 1)
    is_all_aside = every other in open + 1..close {
      other == at
        or is_idle(notes, other)
        or (is_remark and start <= other < end and notes.is_temperature(other))
    }

    if is_all_aside { return (open, close + 1) }
  }

  (first, after) = (min(marker, at), max(marker, at) + 1)

  // The verb in "the climb takes 8 hours" is the aside's, but not in "let it cool about 8 hours".
  has_subject = notes.word(start) is "the" | "this" | "that" | "it" | "a"
    or is_total(notes.word(marker))
    or (means_taking(notes.word(marker)) and notes.word(marker) != "taking")
  takes_start = has_subject and every other in start..first {
    is_idle(notes, other) and (other == start or notes.word(other) != "which")
  }

  takes_end = not notes.terms[at].may_end_sentence and every other in after..end {
    is_idle(notes, other) or (other == end - 1 and is_asides_own(notes, other, marker))
  }

  from = if takes_start { min(start, first) } else { first }
  (from, if takes_end { max(end, after) } else { after })
}

// These are the temperatures of "8 hours from 20C" and "at 1100, hold 3 hours or 2 at 1120". The
// one in "hold 3 hours or 4 hours at 1100" is the step's.
fn is_asides_own(notes: Sentence, at: Int, marker: Int) -> Bool {
  if not notes.is_temperature(at) { return false }
  if notes.word(marker) != "or" { return notes.cue(at) == "from" }
  if notes.cue(at) != "at" { return false }
  if notes.word(marker - 1) is "," | "." { return true }
  for before in reverse 0..marker {
    if notes.word(before) == "." { break }
    if notes.is_temperature(before) and not notes.is_bare_hold(before) { return true }
  }

  false
}

// Gives the positions of the brackets, if they hold no other time.
fn brackets_around(notes: Sentence, at: Int) -> (Int, Int)? {
  open = try notes.terms[..at].find_last_where(is_fence)
  close = at + 1 + try notes.terms[at + 1..].find_where(is_fence)
  if notes.word(open) == "(" and notes.word(close) == ")" { (open, close) } else { none }
}

fn is_fence(term: Term) -> Bool {
  term.text is "(" | ")" | "." or term.quantity?.unit is some(:minutes)
}

// Says whether the steps can do without this term, if it's beside an aside's time.
fn is_idle(notes: Sentence, at: Int) -> Bool {
  word = notes.word(at)
  is_order = word is "and" | "then" | "repeat" | "twice" | "off" | "opening" | "unloading"
    or (means_hold(word) and notes.word(at - 1) is "" | "." | "," | "(" | "and" | "then")
  notes.unit(at) is none and not is_order and not begins_advice(word) and scale_named(word) is none
}

pub fn read_aside(term: Term) -> Verdict {
  reason: Reason? = match term.aside {
    some(:estimate(_)) => :estimate
    some(:choice) => :other_choice
    else => if term.quantity is none { none } else { :aside }
  }

  (:pause, reason)
}

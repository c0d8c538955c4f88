// Finds the totals that are holds, as in "hold for a total of 3 hours". Any other is an estimate.
import ./estimates { is_total, total_of }
import ./holds { Passage }
import ./phrases { Phrase }
import ./quantities { Term }
import ./sentence { Sentence }
import ./times { ends_search, ends_timed_hold, is_followed_by_for, is_place_word, is_ramp_time }
import ./vocabulary { means_plain_hold, means_staying, means_taking }

// Takes the word "total" away from each hold, so that the rest reads as if it had never been there.
pub fn with_held_totals_plain(terms: [Term]) -> List<Term> {
  notes = Sentence { terms }
  var found: List<Term> = terms, spare = Set<Int>()
  for at in 0..terms.size {
    total = total_of(notes, at) else continue
    if is_ramp_time(notes, at) { continue }
    before = holder_before(notes, at)
    holder = (if before is none { holder_after(notes, at) } else { before }) else continue
    found[at].may_be_sum = total < holder and not has_temperature_beside(notes, at)
    (start, end) = match (notes.word(total - 1), notes.word(total + 1)) {
      ("(", ")") => (total - 1, total + 2)
      ("in", _) => (total - 1, total + 1)
      else => (total, total + 1)
    }

    for term in terms[start..end] { _ = spare.add(term.span.start) }
  }

  found.filter(it => not spare.has(it.span.start))
}

// Gives the position of a word for holding that has no other time, and no comma, bracket or dash
// between it and this one. A vaguer word, such as "keep", has to stand close or have "for".
fn holder_before(notes: Sentence, at: Int) -> Int? {
  var is_close = true, has_for = false
  for before in reverse 0..at {
    word = notes.word(before)
    if means_staying(word) {
      is_free = not is_mentioned(notes, before)
        and not ends_timed_hold(notes, before)
        and not is_followed_by_for(notes, at)
      return if is_free and (means_plain_hold(word) or is_close or has_for) { before } else { none }
    }

    is_parting = word is "," | "(" | ")" | "-" or means_taking(word)
    if is_parting or is_time(notes, before) or ends_search(notes, before) { break }
    if word == "for" { has_for = true }
    if not (is_place_word(notes, before) or is_total(word) or word == "in") { is_close = false }
  }

  none
}

// As in "3 hours total soak" and "a total of 3 hours of soaking".
fn holder_after(notes: Sentence, at: Int) -> Int? {
  var holder = at + 1
  while is_total(notes.word(holder)) or notes.word(holder) is "in" | "of" { holder += 1 }
  if notes.terms[at].may_end_sentence or not means_staying(notes.word(holder)) { return none }
  for later in holder + 1..notes.terms.size {
    if is_time(notes, later) { return none }
    if ends_search(notes, later) { break }
  }

  holder
}

fn has_temperature_beside(notes: Sentence, at: Int) -> Bool {
  (start, end) = notes.stretch(at)
  any other in start..end { notes.is_temperature(other) }
}

// These include the times of "hold 30" and "hold a few minutes".
fn is_time(notes: Sentence, at: Int) -> Bool {
  is_bare = notes.unit(at) == :bare
    and not notes.may_be_temperature(at)
    and notes.cue(at) != "at"
    and notes.word(at + 1) != "for"
  is_bare or notes.unit(at) == :minutes or notes.word(at) is "hour" | "minute"
}

// The word in "total time with the holds" orders nothing, but the one in "with a hold of" does.
fn is_mentioned(notes: Sentence, holder: Int) -> Bool {
  match notes.cue(holder) {
    "with" => notes.word(holder - 1) != "a"
    "no" | "without" | "including" | "includes" | "counting" | "plus" | "after" | "before" => true
    else => false
  }
}

pub fn mark_sums(edit phrases: List<Phrase>, notes: Passage) {
  sums = sums_in(notes)
  for edit phrase in phrases {
    if sums.has(phrase.span.start) { phrase.reason = :may_be_sum }
  }
}

// Gives the offset of each hold such as "Total hold time: 6 hours" that could be a sum of those
// before it, since they come to half of it or more.
fn sums_in(notes: Passage) -> Set<Int> {
  var sums = Set<Int>(), held = 0.0
  for at, phrase in notes.phrases {
    :hold(minutes) = phrase.meaning else continue
    if notes.sentence.terms[at].may_be_sum and 2.0 * held >= minutes {
      _ = sums.add(phrase.span.start)
    }

    held += minutes
  }

  sums
}

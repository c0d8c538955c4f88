// Finds the totals that are holds, as in "hold for a total of 3 hours". Any other is an estimate.
import ./estimates { is_total, total_of }
import ./holders { ends_search, gives_length, holder_before }
import ./holds { Passage }
import ./phrases { Phrase }
import ./quantities { Term }
import ./sentence { Sentence }
import ./times { is_ramp_time }
import ./vocabulary { means_staying }

// Takes the word "total" away from each hold, so that the rest reads as if it had never been there.
pub fn with_held_totals_plain(terms: [Term]) -> List<Term> {
  notes = Sentence { terms }
  var found: List<Term> = terms, spare = Set<Int>()
  for at in 0..terms.size {
    total = total_of(notes, at) else continue
    if is_ramp_time(notes, at) { continue }
    before = holder_before(notes, at, :total)
    holder = (if before is none { holder_after(notes, at) } else { before }) else continue
    found[at].may_be_sum = total < holder and not has_temperature_beside(notes, at)
    (start, end) = match (notes.word(total - 1), notes.word(total + 1)) {
      ("(", ")") => (total - 1, total + 2)
      ("in", _) => (total - 1, total + 1)
      else => (total, total + 1)
    }

    for term in terms[start..end] { _ = spare.add(term.span.start) }
  }

  found.filter(it => not spare.has(it.span.start))
}

// As in "3 hours total soak" and "a total of 3 hours of soaking".
fn holder_after(notes: Sentence, at: Int) -> Int? {
  var holder = at + 1
  while is_total(notes.word(holder)) or notes.word(holder) is "in" | "of" { holder += 1 }
  if notes.terms[at].may_end_sentence or not means_staying(notes.word(holder)) { return none }
  for later in holder + 1..notes.terms.size {
    if gives_length(notes, later) { return none }
    if ends_search(notes, later) { break }
  }

  holder
}

fn has_temperature_beside(notes: Sentence, at: Int) -> Bool {
  (start, end) = notes.stretch(at)
  any other in start..end { notes.is_temperature(other) }
}

pub fn mark_sums(edit phrases: List<Phrase>, notes: Passage) {
  sums = sums_in(notes)
  for edit phrase in phrases {
    if sums.has(phrase.span.start) { phrase.reason = :may_be_sum }
  }
}

// Gives the offset of each hold such as "Total hold time: 6 hours" that could be a sum of those
// before it, since they come to half of it or more.
fn sums_in(notes: Passage) -> Set<Int> {
  var sums = Set<Int>(), held = 0.0
  for at, phrase in notes.phrases {
    :hold(minutes) = phrase.meaning else continue
    if notes.sentence.terms[at].may_be_sum and 2.0 * held >= minutes {
      _ = sums.add(phrase.span.start)
    }

    held += minutes
  }

  sums
}

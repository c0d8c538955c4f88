// Decides what each term is for: first from its own row or sentence, and then from the whole notes.
import ./asides { with_asides_found }
import ./estimates { add_estimates }
import ./holds { Passage }
import ./lines { read_lines }
import ./phrases { Phrase }
import ./quantities { Tag, Term }
import ./remarks { Reason, Severity }
import ./restatements { Restatement }
import ./sentence { Sentence }
import ./speeds { add_reaches }
import ./times { has_uncounted_number }
import ./tokens { Span }
import ./totals { mark_sums, with_held_totals_plain }

// The phrases are in the notes' order, except that a row's are in the order of a step, a hold is
// with its step, an aside's follow their sentence, and restatements and stray tags come last.
pub fn phrases_in(written: [Term]) -> List<Phrase> {
  terms = with_asides_found(with_held_totals_plain(written))
  var phrases = read_lines(terms)
  in_order = phrases.sorted_by(it => it.span.start)
  notes = Passage { sentence: Sentence { terms }, phrases: in_order }
  add_estimates(edit phrases, notes)
  add_reaches(edit phrases, notes)
  mark_sums(edit phrases, notes)
  mark_uncounted(edit phrases, notes.sentence)
  phrases + restatements_and_stray_tags(notes)
}

// This comes after the other marks, since a time that's already in doubt keeps its own reason.
fn mark_uncounted(edit phrases: List<Phrase>, notes: Sentence) {
  for edit phrase in phrases {
    is_trusted =
      phrase.meaning is :hold(_) | :tempo(:over(_)) and phrase.reason?.severity != Severity.doubt
    if is_trusted and has_uncounted_number(notes, notes.position_of(phrase.span)) {
      phrase.reason = :uncounted
    }
  }
}

// These have no term of their own, and so no phrase yet.
fn restatements_and_stray_tags(notes: Passage) -> List<Phrase> {
  var phrases = List<Phrase>()
  for at, term in notes.sentence.terms {
    phrases.append(term.restatements.map(it => read_restatement(it, notes.phrases[at])))
    if has_stray_tag(term, notes.phrases[at]) {
      phrases.push(left_out(term.tag.span, :stray_tag, term.tag))
    }
  }

  phrases
}

// A restatement is judged as whatever its `original` turned out to be.
fn read_restatement(restatement: Restatement, original: Phrase) -> Phrase {
  reason = match original.meaning {
    :tempo(:per_hour(_) | :full) => restatement.remark_as_rate()
    :goal(_) => restatement.remark_as_temperature()
    else => Reason.unread
  }

  left_out(restatement.span, reason, original.tag)
}

// As in "hold 1 hour at 600 [protected]".
fn has_stray_tag(term: Term, phrase: Phrase) -> Bool {
  is_tagged = term.quantity is not none and term.tag.is_protected is not none
  is_tagged and phrase.meaning is not :hold(_) | :lost_hold
}

fn left_out(span: Span, reason: Reason, tag: Tag) -> Phrase {
  Phrase { meaning: :nothing, scale: none, is_named: false, reason, span, tag }
}

// Finds which way a change goes. A drop that's taken for a rise could ruin the kiln, so a rise has
// to be plain, and any other amount is left out.
import ./sentence { Sentence }
import ./survey { Survey }
import ./vocabulary {
  Direction, direction_of, is_filler, joins_order, means_full_speed, means_kiln, means_raising,
  means_slowly,
}

// `at` is the position of the amount.
pub fn direction_of_change(sentence: Sentence, survey: Survey, at: Int) -> Direction? {
  verb = survey.directions.last_before(at)
  direction = try direction_of(sentence.word(verb))
  if direction == :down or sentence.is_lowered_heat(verb) { return :down }
  is_plain = orders_rise(sentence, survey, verb)
    and is_verb_of(sentence, survey, verb, at)
    and not is_negative(sentence, at)
  if is_plain { :up } else { none }
}

// The words for going up in "lower the higher one", "lose heat" and "heat is reduced" are no verbs.
fn orders_rise(sentence: Sentence, survey: Survey, at: Int) -> Bool {
  is_after_fall = survey.falls.has_any_in(survey.clause(at).0, at)
  is_named = sentence.word(at - 1) is "the" | "your" | "its" | "s"
  if sentence.word(at) is not "heat" | "fire" { return not (is_named and is_after_fall) }
  if means_raising(sentence.word(sentence.verb_before(at))) { return true }

  // As in "after the dip heat".
  is_opening = fits_order(sentence, at - 1) or sentence.follows_article(at - 1)
  is_opening and fits_order(sentence, at + 1) and not is_named and not is_after_fall
}

// Says whether the term at `at` could stand beside the verb in an order to heat.
fn fits_order(sentence: Sentence, at: Int) -> Bool {
  word = sentence.word(at)
  is_word = word.bytes.any(it => it is 'a'..='z') and sentence.unit(at) is none
  not is_word or is_filler(word) or means_kiln(word) or is_speed(word) or joins_order(word)
}

fn is_speed(word: Str) -> Bool { means_slowly(word) or means_full_speed(word) }

// The verb of an earlier step still goes for "then by another 50", but not for "then back off by
// 50".
fn is_verb_of(sentence: Sentence, survey: Survey, verb: Int, at: Int) -> Bool {
  if survey.falls.has_any_in(verb, at) { return false }
  if verb >= survey.clause(at).0 and not survey.targets.has_any_in(verb, at) { return true }
  lead =
    sentence.look_back(at, word => { word is "by" | "again" or is_filler(word) or is_speed(word) })

  sentence.ends_clause(lead) or sentence.unit(lead) is not none
}

// As in "100 degrees down" and "by -100".
fn is_negative(sentence: Sentence, at: Int) -> Bool {
  sentence.word(at + 1) is "down" | "less"
    or (sentence.word(at - 1) == "-"
      and sentence.terms[at - 1].span.end == sentence.terms[at].span.start)
}

// Finds which way a change goes. A drop that's taken for a rise could ruin the kiln, so a rise has
// to be plain, and any other amount is left out.
import ./sentence { Sentence }
import ./survey { Survey }
import ./vocabulary {
  Direction, direction_of, is_filler, means_full_speed, means_raising, means_slowly,
}

// `at` is the position of the amount.
pub fn direction_of_change(sentence: Sentence, survey: Survey, at: Int) -> Direction? {
  verb = survey.directions.last_before(at)
  direction = try direction_of(sentence.word(verb))
  if direction == :down or sentence.is_lowered_heat(verb) { return :down }
  is_plain = orders_rise(sentence, survey, verb)
    and is_verb_of(sentence, survey, verb, at)
    and not is_negative(sentence, at)
  if is_plain { :up } else { none }
}

// The words for going up in "ease the heat" and "lower the higher one" are no verbs.
fn orders_rise(sentence: Sentence, survey: Survey, at: Int) -> Bool {
  is_heat = sentence.word(at) is "heat" | "fire"
  is_named = sentence.word(at - 1) is "the" | "your" | "its" | "s"
  if is_heat and is_named {
    return means_raising(sentence.word(sentence.verb_before(at)))
  }

  not ((is_heat or is_named) and survey.falls.has_any_in(survey.clause(at).0, at))
}

// The verb of an earlier step still goes for "then by another 50", but not for "then back off by
// 50".
fn is_verb_of(sentence: Sentence, survey: Survey, verb: Int, at: Int) -> Bool {
  if survey.falls.has_any_in(verb, at) { return false }
  if verb >= survey.clause(at).0 and not survey.targets.has_any_in(verb, at) { return true }
  lead = sentence.look_back(at, word => {
    word is "by" | "again" or is_filler(word) or means_slowly(word) or means_full_speed(word)
  })

  sentence.ends_clause(lead) or sentence.unit(lead) is not none
}

// As in "100 degrees down" and "by -100".
fn is_negative(sentence: Sentence, at: Int) -> Bool {
  sentence.word(at + 1) is "down" | "less"
    or (sentence.word(at - 1) == "-"
      and sentence.terms[at - 1].span.end == sentence.terms[at].span.start)
}

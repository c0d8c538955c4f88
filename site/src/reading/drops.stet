// Finds which way a change goes. A drop that's taken for a rise could ruin the kiln, so a rise has
// to be plain, and any other amount is left out.
import ./directions { Direction, direction_of }
import ./heat { HeatUse, use_of_heat }
import ./sentence { Sentence }
import ./survey { Survey }
import ./vocabulary { is_filler, means_speed }

// `at` is the position of the amount.
pub fn direction_of_change(sentence: Sentence, survey: Survey, at: Int) -> Direction? {
  verb = survey.directions.last_before(at)
  direction = try direction_of(sentence.word(verb))
  heat = use_of_heat(sentence, verb)
  if direction == :down or heat is some(:lowered) { return :down }
  is_plain = orders_rise(sentence, survey, verb, heat)
    and is_verb_of(sentence, survey, verb, at)
    and not is_negative(sentence, at)
  if is_plain { :up } else { none }
}

// The words for going up in "lower the higher one", "lose heat" and "heat is reduced" are no verbs.
fn orders_rise(sentence: Sentence, survey: Survey, at: Int, heat: HeatUse?) -> Bool {
  is_after_fall = survey.falls.has_any_in(survey.clause(at).0, at)
  match heat {
    none => not (sentence.is_noun(at) and is_after_fall)
    some(:raised) => true
    some(:order) => not is_after_fall
    some(:lowered | :unclear) => false
  }
}

// The verb of an earlier step still goes for "then by another 50", but not for "then back off by
// 50".
fn is_verb_of(sentence: Sentence, survey: Survey, verb: Int, at: Int) -> Bool {
  if survey.falls.has_any_in(verb, at) { return false }
  if verb >= survey.clause(at).0 and not survey.targets.has_any_in(verb, at) { return true }
  lead = sentence.look_back(at, word => {
    word is "by" | "again" or is_filler(word) or means_speed(word)
  })

  sentence.ends_clause(lead) or sentence.unit(lead) is not none
}

// As in "100 degrees down" and "by -100".
fn is_negative(sentence: Sentence, at: Int) -> Bool {
  sentence.word(at + 1) is "down" | "less"
    or (sentence.word(at - 1) == "-"
      and sentence.terms[at - 1].span.end == sentence.terms[at].span.start)
}

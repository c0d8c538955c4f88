// Reads a sentence word by word, and passes over any advice in it.
import ./directions { direction_of }
import ./handling { cools_to_target, opens_vents }
import ./holds { Passage }
import ./legend { Legend }
import ./numbers { read_quantity }
import ./phrases { Keyword, Meaning, Phrase, Verdict, phrase_of }
import ./placing { with_holds_placed }
import ./sentence { Sentence }
import ./statements { hold_unit_stated, own_scale, scale_stated }
import ./survey { Survey }
import ./times { is_held }
import ./vocabulary { begins_advice, means_slowly }

// An aside's time makes an instruction of "1100C (about 3 hours)", as any other time would.
pub fn read_sentence(
  edit legend: Legend,
  sentence: Sentence,
  has_aside: Bool = false,
) -> List<Phrase> {
  if hold_unit_stated(sentence) is some(unit) { legend.hold_unit = unit }
  survey = Survey(sentence)
  var phrases = List<Phrase>(), is_instruction = has_aside or sentence.is_instruction()
  var is_advice = false, is_venting = false
  for at, term in sentence.terms {
    if begins_advice(term.text) {
      is_venting = not is_advice and opens_vents(sentence, survey.vent_fences, at)
      is_advice = true
    }

    // "Open the vents" is advice until it goes on "to cool to 1100".
    if is_venting and cools_to_target(sentence, survey, at) {
      is_advice = false
      is_instruction = true
    }

    if term.text is "," | ")" | "then" and sentence.word(0) is not "if" | "unless" {
      is_advice = false
    }

    stated = scale_stated(sentence, at, survey.has_both_scales)
    if stated is not none { legend.scale = stated }
    verdict: Verdict = match term.quantity {
      none if stated is not none =>
        (:scale, if survey.has_both_scales { :both_scales } else { none })
      none => if is_advice { (:pause, none) } else { read_word(sentence, survey, at) }
      some(_) if is_advice => (:nothing, :unread)
      some(quantity) => read_quantity(edit legend, sentence, survey, at, quantity, is_instruction)
    }

    phrase = phrase_of(term, verdict, if stated is none { own_scale(sentence, at) } else { stated })
    phrases.push(Phrase {
      ..phrase,
      lacks: missing_keyword(sentence, at, phrase.meaning),
      direction: if phrase.meaning is :goal(:to(_)) {
        survey.direction_to(sentence, at)
      } else {
        none
      },
    })
  }

  for (at, (meaning, reason)) in legend.course.follow(Passage { sentence, phrases }, survey) {
    phrases[at].meaning = meaning
    phrases[at].reason = reason
  }

  with_holds_placed(Passage { sentence, phrases })
}

fn missing_keyword(sentence: Sentence, at: Int, meaning: Meaning) -> Keyword? {
  match meaning {
    :goal(:to(_)) if not sentence.has_target_cue(at) and not sentence.starts_ramp(at - 2) => :to
    :goal(:change(_)) if sentence.cue(at) != "by" => :by
    :hold(_) if is_unexplained_time(sentence, at) => :hold
    else => none
  }
}

// A cell of its own explains a time, as a word for holding does.
fn is_unexplained_time(sentence: Sentence, at: Int) -> Bool {
  if sentence.unit(at) != :minutes { return false }
  place = sentence.terms[at].place
  is_second = sentence.unit(at - 2) == :minutes and sentence.terms[at - 2].place == place
  (is_second or not place.is_ruled()) and not is_held(sentence, at)
}

fn read_word(sentence: Sentence, survey: Survey, at: Int) -> Verdict {
  word = sentence.word(at)
  if word is "," | "." | "and" | "then" { return (:pause, none) }
  if means_slowly(word) { return (:slowly, none) }
  if word is "repeat" | "twice" { return (:nothing, :repeat) }
  if sentence.says_full_speed(at) { return (:tempo(:full), none) }
  if sentence.describes_step(at) or sentence.word(at + 1) == "than" { return (:nothing, none) }
  goes_back = word == "return" or (word == "back" and sentence.word(at + 1) == "to")
  if goes_back or direction_of(word) is not none { return (:move, none) }

  // The time in "1100C for a few hours" has no number. "Hold" has a remark of its own for that.
  if word is "hour" | "minute" and survey.has_use_for_time and at >= survey.timed_until {
    is_remarked = sentence.word(survey.holding.last_before(at)) is "hold" | "soak"
    return (:nothing, if is_remarked { none } else { :unclear_length })
  }

  wants_hold = word is "hold" | "soak" and sentence.cue(at) is not "no" | "without"
  lacks_time = wants_hold and at >= survey.timed_until
  (:nothing, if lacks_time { :no_hold_time } else { none })
}

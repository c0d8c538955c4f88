// Finds where a sentence says what scale or unit its numbers are in.
import ../rules/scales { Scale }
import ./labels { Label, TimeUnit }
import ./quantities { scale_named }
import ./sentence { Sentence }

// Gives a number's own scale, which for "1112F", "1112 in °F" and "1112 (600C)" is Fahrenheit.
pub fn own_scale(sentence: Sentence, at: Int) -> Scale? {
  quantity = try sentence.terms[at].quantity
  if quantity.scale is not none { return quantity.scale }
  if sentence.word(at + 1) is "in" | "(" {
    name_at = if sentence.word(at + 2) == "deg" { at + 3 } else { at + 2 }
    if scale_mentioned(sentence, name_at) is some(named) { return named }
  }

  is_restated = sentence.is_temperature(at) and sentence.is_restatement(at + 2)
  if not is_restated or not sentence.converts(at, at + 2) { return none }
  restated = try sentence.terms[at + 2].quantity?.scale
  if restated == :celsius { :fahrenheit } else { :celsius }
}

// Of two scales, the one in "from °C", "(°C)" or "°C/hr" isn't that of the temperatures.
pub fn scale_stated(sentence: Sentence, at: Int, has_both_scales: Bool) -> Scale? {
  named = try scale_mentioned(sentence, at)
  is_aside = lead_in(sentence, at) is "from" | "than" | "of" | "(" or sentence.word(at + 1) == "per"
  if is_aside and has_both_scales { none } else { named }
}

pub fn mentions_both_scales(sentence: Sentence) -> Bool {
  Scale.all.all(scale => any at in 0..sentence.terms.size {
    scale_mentioned(sentence, at) == scale
  })
}

// Finds "°F" or "Fahrenheit" standing by itself, though not a lone F, nor "not in °F".
fn scale_mentioned(sentence: Sentence, at: Int) -> Scale? {
  named = try scale_named(sentence.word(at))
  is_letter = sentence.word(at).size == 1 and sentence.word(at - 1) != "deg"
  if is_letter or lead_in(sentence, at) == "not" { none } else { named }
}

fn lead_in(sentence: Sentence, at: Int) -> Str {
  sentence.word(sentence.look_back(at, word => word is "deg" | "in"))
}

// As in "holds are in hours", where the unit is read as a label's is.
pub fn hold_unit_stated(sentence: Sentence) -> TimeUnit? {
  terms = sentence.terms
  subject = try terms.find_where(it => it.text is "hold" | "holds" | "soak" | "soaks" | "times")
  unit_at = subject + 1 + try terms[subject..].find_where(it => it.text == "in")
  is_in_seconds = (Label { terms }).names_seconds(unit_at)
    and terms[subject..unit_at].all(it => it.quantity is none)
  is_unit = sentence.word(unit_at) is "hour" | "minute" | "decimal" or is_in_seconds
  if not is_unit or sentence.word(subject - 1) == "ramp" { return none }
  (Label { terms: terms[unit_at..].first_items(3) }).hold_unit()
}

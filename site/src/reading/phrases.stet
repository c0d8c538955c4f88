// Decides what each quantity is for, from the words around it in its sentence.
import ../rules/scales { Scale }
import ./quantities { Quantity, Tag, Term, clock_minutes }
import ./remarks { Reason }
import ./sentence { Sentence }
import ./tokens { Span, flexible_tag, full_stop, protected_tag }
import ./vocabulary {
  begins_advice, direction_of, is_filler, means_full_speed, means_hold, means_slowly,
}

// Controllers take this rate to mean as fast as possible.
const full_speed_rate = 9999.0

// "Down 50" is a change, but "down 1050" is a target.
const largest_change = 400.0

// These are "to 1100", "at 1100", "from 1100" and "down 50".
pub type Goal = to(F64) | at(F64) | from(F64) | change(F64)
pub type Tempo = full | per_hour(F64) | over(F64)

pub type Meaning = goal(Goal) | tempo(Tempo) | hold(F64) | scale | move | slowly | pause | nothing

// "Cone 6" and "room temperature" are named, and their scale says nothing about the notes' own.
pub data Phrase {
  meaning: Meaning,
  scale: Scale?,
  is_named: Bool,
  reason: Reason?,
  span: Span,
  tag: Tag,
}

// A meaning, and anything that the potter should be told about it.
type Verdict = (Meaning, Reason?)

pub fn phrases_in(terms: [Term]) -> List<Phrase> {
  var phrases = List<Phrase>(), start = 0
  for end in 1..=terms.size {
    if end == terms.size or terms[end - 1].text == full_stop {
      phrases.append(read_sentence(Sentence { terms: terms[start..end] }))
      start = end
    }
  }

  phrases
}

fn read_sentence(sentence: Sentence) -> List<Phrase> {
  (columns, is_instruction) = (sentence.table_columns(), sentence.is_instruction())
  var phrases = List<Phrase>(), is_advice = false
  for at, term in sentence.terms {
    if begins_advice(term.text) { is_advice = true }
    if term.text is "," | ")" | "then" and sentence.word(0) is not "if" | "unless" {
      is_advice = false
    }

    stated = sentence.scale_stated(at)
    (meaning, reason): Verdict = match term.quantity {
      none if stated is not none =>
        (:scale, if sentence.mentions_both_scales() { :both_scales } else { none })
      none => if is_advice { (:pause, none) } else { read_word(sentence, at) }
      some(_) if is_advice => (:nothing, :unread)
      some(quantity) if columns.find(at) is some(column) => read_cell(column, term, quantity)
      some(quantity) => read_quantity(sentence, at, quantity, is_instruction)
    }

    as_range: Reason? = if term.quantity?.is_range == true { :range } else { none }
    phrases.push(Phrase {
      meaning,
      scale: if stated is none { sentence.own_scale(at) } else { stated },
      is_named: term.text is "cone" | "room",
      reason: if reason is none { as_range } else { reason },
      span: term.span,
      tag: term.tag,
    })
  }

  phrases
}

fn read_cell(column: Int, term: Term, quantity: Quantity) -> Verdict {
  match column {
    0 => (rate_of(quantity.amount), none)
    1 => (:goal(:to(quantity.amount)), if quantity.unit == :cone { :cone } else { none })
    else => hold_of(term, quantity)
  }
}

fn rate_of(amount: F64) -> Meaning {
  :tempo(if amount == full_speed_rate { :full } else { :per_hour(amount) })
}

fn hold_of(term: Term, quantity: Quantity) -> Verdict {
  if quantity.unit == :minutes or quantity.amount == 0.0 { return (:hold(quantity.amount), none) }
  if clock_minutes(term.text, '.') is some(minutes) { return (:hold(minutes), :hours_and_minutes) }
  (:hold(quantity.amount), :minutes)
}

fn read_word(sentence: Sentence, at: Int) -> Verdict {
  word = sentence.word(at)
  if word is "," | "." | "and" | "then" { return (:pause, none) }
  if means_slowly(word) { return (:slowly, none) }
  if word is "repeat" | "twice" { return (:nothing, :repeat) }
  if word == protected_tag or word == flexible_tag { return (:nothing, :unread) }
  if means_full_speed(word) { return (:tempo(:full), none) }
  if direction_of(word) is not none { return (:move, none) }

  wants_hold = word is "hold" | "soak" and sentence.cue(at) is not "no" | "without"
  (:nothing, if wants_hold and not sentence.gives_hold_time(at) { :no_hold_time } else { none })
}

fn read_quantity(sentence: Sentence, at: Int, quantity: Quantity, is_instruction: Bool) -> Verdict {
  amount = quantity.amount
  if sentence.is_restatement(at) { return (:nothing, :description) }
  match quantity.unit {
    :per_hour => (rate_of(amount), none)
    :minutes => read_time(sentence, at, amount)
    :cone if sentence.has_target_cue(at) => (:goal(:to(amount)), :cone)
    :cone => (:nothing, :description)
    :bare if amount == full_speed_rate => (rate_of(amount), none)
    :bare | :degrees if sentence.starts_ramp(at) => (:goal(:from(amount)), none)
    :bare | :degrees if sentence.starts_ramp(at - 2) => (:goal(:to(amount)), none)
    :bare | :degrees if sentence.is_unlabeled_rate(at, amount) => (rate_of(amount), :per_hour)
    :bare if sentence.is_list_number(at) => (:pause, none)
    :bare if sentence.is_bare_hold(at) => hold_of(sentence.terms[at], quantity)
    :bare | :degrees if is_instruction and goal_at(sentence, at, amount) is some(goal) =>
      (:goal(goal), none)
    // This may have been a temperature, so a hold after it mustn't go to the step before.
    :bare | :degrees if is_instruction and amount > largest_change => (:move, :unread)
    :bare | :degrees => (:nothing, :unread)
  }
}

fn read_time(sentence: Sentence, at: Int, minutes: F64) -> Verdict {
  has_temperature = any i in 0..sentence.terms.size { sentence.is_temperature(i) }
  says_hold = sentence.terms.any(it => means_hold(it.text))
  if not has_temperature and not says_hold { return (:nothing, :unread) }
  is_ramp = sentence.cue(at) is "over" | "in" | "within" | "take" | "takes" | "taking"
  is_held = any i in at - 2..at { means_hold(sentence.word(i)) }
  if is_ramp or (sentence.leads_to_target(at) and not is_held) {
    return (:tempo(:over(minutes)), none)
  }

  (:hold(minutes), none)
}

fn goal_at(sentence: Sentence, at: Int, degrees: F64) -> Goal? {
  cue = sentence.cue(at)
  is_compared = sentence.word(at + 1) is "cooler" | "lower" | "hotter" | "higher"
  if degrees <= largest_change and (is_compared or sentence.has_change_cue(at)) {
    words = sentence.terms[..if is_compared { at + 2 } else { at }]
    direction = try words.filter_map(it => direction_of(it.text)).last()
    return :change(if direction == :up { degrees } else { -degrees })
  }

  if cue == "from" { return :from(degrees) }
  if cue == "at" or means_hold(cue) { return :at(degrees) }
  next = if is_filler(sentence.word(at + 1)) { at + 2 } else { at + 1 }
  is_timed = sentence.word(next) == "for"
    or means_hold(sentence.word(next))
    or sentence.unit(next) == :minutes
  is_target = sentence.has_target_cue(at) or is_timed or sentence.unit(at) == :degrees
  if is_target and cue != "by" { :to(degrees) } else { none }
}

// Decides what a quantity in prose is for, from the words around it in its sentence.
import ./directions { direction_of }
import ./drops { direction_of_change }
import ./legend { Legend }
import ./mentions { counts_something_else, is_limit, is_outcome, is_top_of_range }
import ./phrases { Goal, Verdict, full_speed_rate, hourly_rate_of, rate_of }
import ./quantities { Quantity }
import ./sentence { Sentence, largest_change }
import ./survey { Survey }
import ./times { is_moment, is_ramp_time, leads_into_move }
import ./vocabulary { is_filler, is_other_time_unit, means_hold }

pub fn read_quantity(
  edit legend: Legend,
  sentence: Sentence,
  survey: Survey,
  at: Int,
  quantity: Quantity,
  is_instruction: Bool,
) -> Verdict {
  // The second of "1100C or 1050C" stands where a restatement does, so it's looked for first.
  if sentence.is_second_choice(at) { return (:nothing, :unread) }
  if sentence.is_restatement(at) { return (:nothing, :description) }
  match quantity.unit {
    :per_hour => hourly_rate_of(sentence.terms[at], quantity.amount)
    :minutes => read_time(legend, sentence, survey, at, quantity)
    :cone => read_cone(legend, sentence, survey, at, quantity)
    :bare | :degrees => read_number(edit legend, sentence, survey, at, quantity, is_instruction)
  }
}

// A time is a hold unless something shows otherwise.
fn read_time(
  legend: Legend,
  sentence: Sentence,
  survey: Survey,
  at: Int,
  quantity: Quantity,
) -> Verdict {
  if not survey.has_use_for_time or is_moment(sentence, at) { return (:nothing, :unread) }
  if sentence.has_loose_unit(at) { return (:lost_hold, :unclear_length) }

  // "2 hours to 900" is a ramp, but "hold 2 hours to 900" isn't.
  is_just_after_hold = any i in at - 2..at { means_hold(sentence.word(i)) }
  is_ramp = is_ramp_time(sentence, at)
    or leads_into_move(sentence, at)
    or (sentence.leads_to_target(at) and not is_just_after_hold)
  if is_ramp { return (:tempo(:over(quantity.amount)), none) }
  legend.read_hold(sentence.terms[at], quantity)
}

// A cone that isn't a target either describes a temperature that's known, or is only mentioned.
fn read_cone(
  legend: Legend,
  sentence: Sentence,
  survey: Survey,
  at: Int,
  cone: Quantity,
) -> Verdict {
  if sentence.has_target_cue(at) and not is_outcome(sentence, at) {
    return (:goal(:to(cone.amount)), :cone)
  }

  is_known =
    sentence.is_bracketed_cone(at) or survey.restated_cones.has(cone) or legend.course.is_at(cone)
  if is_known { (:nothing, :description) } else { (:cone(cone.amount), none) }
}

// A bare number or one of degrees may fit several readings. The first wins, so they go from the
// most particular to the most general, and each comment says what a later one would get wrong.
fn read_number(
  edit legend: Legend,
  sentence: Sentence,
  survey: Survey,
  at: Int,
  quantity: Quantity,
  is_instruction: Bool,
) -> Verdict {
  (amount, is_bare) = (quantity.amount, quantity.unit == :bare)

  // The 9999 of "at 9999" would be a temperature.
  if is_bare and amount == full_speed_rate { return (rate_of(amount), none) }

  // The 1290C of "no higher than 1290C" would be a target, and could raise the peak.
  if read_mention(sentence, survey, at, amount) is some(verdict) { return verdict }

  // The 600 of "600 to 900 over 2 hours" would be a rate.
  if end_of_ramp(sentence, at, amount, is_instruction) is some(end) { return (:goal(end), none) }

  // The 50 of "50 to 600" would be a list's number, and the 150 of "to 600 at 150" a temperature.
  if sentence.is_unlabeled_rate(at, amount) {
    return hourly_rate_of(sentence.terms[at], amount, guess: :per_hour)
  }

  // The 2 of "Hold 2: 1100C" would be a hold's minutes.
  if is_bare and sentence.is_list_number(at) { return legend.read_list_number(amount) }

  // The 30 of "hold 30" would be the temperature to hold at.
  if sentence.is_bare_hold(at) { return read_bare_hold(legend, sentence, at, quantity) }

  if not is_instruction { return (:nothing, :unread) }
  if goal_at(sentence, survey, at, amount) is some(goal) { return (:goal(goal), none) }

  // A large number may have been a temperature, so a hold after it mustn't go to the step before.
  (if amount > largest_change { :move } else { :nothing }, :unread)
}

// Reads a number that stands where a goal might, but is a limit, an end of a range, or an amount
// that can't be followed.
fn read_mention(sentence: Sentence, survey: Survey, at: Int, amount: F64) -> Verdict? {
  if is_limit(sentence, survey, at) or is_top_of_range(sentence, at) { return (:nothing, :limit) }

  // The lower end of a range is used.
  if is_top_of_range(sentence, at + 2) {
    return (:goal(if sentence.cue(at) == "to" { :to(amount) } else { :at(amount) }), :range)
  }

  if not 0.0 < amount <= largest_change { return none }
  if sentence.is_beside_target(at) { return (:nothing, :beside_target) }
  if sentence.is_offset(at) { (:move, :unread) } else { none }
}

// Reads either number of "1100 to 1000 over 4 hours" or "0-600".
fn end_of_ramp(sentence: Sentence, at: Int, amount: F64, is_instruction: Bool) -> Goal? {
  if sentence.starts_ramp(at) { return :from(amount) }
  if sentence.starts_ramp(at - 2) { return :to(amount) }
  if not is_instruction { return none }
  if sentence.starts_cold(at) { return :from(amount) }
  if sentence.word(at - 1) == "-" and sentence.starts_cold(at - 2) { :to(amount) } else { none }
}

fn read_bare_hold(legend: Legend, sentence: Sentence, at: Int, quantity: Quantity) -> Verdict {
  if is_other_time_unit(sentence.word(at + 1)) { return (:lost_hold, :other_unit) }
  if sentence.has_loose_unit(at) { return (:lost_hold, :unclear_length) }
  (meaning, reason) = legend.read_hold(sentence.terms[at], quantity)
  may_be_temperature = meaning is :hold(_) and sentence.may_be_temperature(at)
  (meaning, if may_be_temperature { :may_be_temperature } else { reason })
}

fn goal_at(sentence: Sentence, survey: Survey, at: Int, degrees: F64) -> Goal? {
  cue = sentence.cue(at)
  is_compared = sentence.word(at + 1) is "cooler" | "lower" | "hotter" | "higher"
  if degrees <= largest_change and (is_compared or sentence.has_change_cue(at)) {
    if counts_something_else(sentence, at) { return none }
    direction = try if is_compared {
      direction_of(sentence.word(at + 1))
    } else {
      direction_of_change(sentence, survey, at)
    }

    return :change(if direction == :up { degrees } else { -degrees })
  }

  if cue == "from" { return :from(degrees) }
  if cue == "at" or means_hold(cue) { return :at(degrees) }
  next = if is_filler(sentence.word(at + 1)) { at + 2 } else { at + 1 }
  is_timed = sentence.word(next) == "for"
    or means_hold(sentence.word(next))
    or sentence.unit(next) == :minutes
  is_target = sentence.has_target_cue(at) or is_timed or sentence.unit(at) == :degrees
  if is_target and cue != "by" { :to(degrees) } else { none }
}

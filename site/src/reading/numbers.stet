// Decides what a quantity in prose is for, from the words around it in its sentence.
import ./drops { direction_of_change }
import ./legend { Legend }
import ./mentions { counts_something_else, is_limit, is_outcome, is_top_of_range }
import ./phrases { Goal, Verdict, full_speed_rate, hourly_rate_of, rate_of }
import ./quantities { Quantity }
import ./sentence { Sentence, largest_change }
import ./survey { Survey }
import ./times { is_held, is_moment, is_ramp_time, leads_into_move }
import ./vocabulary { direction_of, is_filler, is_other_time_unit, means_hold }

pub fn read_quantity(
  edit legend: Legend,
  sentence: Sentence,
  survey: Survey,
  at: Int,
  quantity: Quantity,
  is_instruction: Bool,
) -> Verdict {
  amount = quantity.amount
  is_small = 0.0 < amount <= largest_change
  if sentence.is_second_choice(at) { return (:nothing, :unread) }
  if sentence.is_restatement(at) { return (:nothing, :description) }
  match quantity.unit {
    :per_hour => hourly_rate_of(sentence.terms[at], amount)
    :minutes if not survey.has_use_for_time or is_moment(sentence, at) => (:nothing, :unread)
    :minutes if sentence.has_loose_unit(at) => (:lost_hold, :unclear_length)
    :minutes => read_time(legend, sentence, at, quantity)
    :cone if sentence.has_target_cue(at) and not is_outcome(sentence, at) =>
      (:goal(:to(amount)), :cone)
    :cone
      if sentence.is_bracketed_cone(at)
        or survey.restated_cones.has(quantity)
        or legend.course.is_at(quantity) => (:nothing, :description)
    :cone => (:cone(amount), none)
    :bare if amount == full_speed_rate => (rate_of(amount), none)
    :bare | :degrees if is_limit(sentence, survey, at) or is_top_of_range(sentence, at) =>
      (:nothing, :limit)
    :bare | :degrees if is_top_of_range(sentence, at + 2) =>
      (:goal(if sentence.cue(at) == "to" { :to(amount) } else { :at(amount) }), :range)
    :bare | :degrees if is_small and sentence.is_beside_target(at) => (:nothing, :beside_target)
    :bare | :degrees if is_small and sentence.is_offset(at) => (:move, :unread)
    :bare | :degrees if sentence.starts_ramp(at) => (:goal(:from(amount)), none)
    :bare | :degrees if sentence.starts_ramp(at - 2) => (:goal(:to(amount)), none)
    :bare | :degrees if is_instruction and sentence.starts_cold(at) => (:goal(:from(amount)), none)
    :bare | :degrees
      if is_instruction and sentence.word(at - 1) == "-" and sentence.starts_cold(at - 2) =>
        (:goal(:to(amount)), none)
    :bare | :degrees if sentence.is_unlabeled_rate(at, amount) =>
      hourly_rate_of(sentence.terms[at], amount, guess: :per_hour)
    :bare if sentence.is_list_number(at) => legend.read_list_number(amount)
    :bare if sentence.is_bare_hold(at) => read_bare_hold(legend, sentence, at, quantity)
    :bare | :degrees if is_instruction and goal_at(sentence, survey, at, amount) is some(goal) =>
      (:goal(goal), none)
    // This may have been a temperature, so a hold after it mustn't go to the step before.
    :bare | :degrees if is_instruction and amount > largest_change => (:move, :unread)
    :bare | :degrees => (:nothing, :unread)
  }
}

fn read_bare_hold(legend: Legend, sentence: Sentence, at: Int, quantity: Quantity) -> Verdict {
  if is_other_time_unit(sentence.word(at + 1)) { return (:lost_hold, :other_unit) }
  if sentence.has_loose_unit(at) { return (:lost_hold, :unclear_length) }
  (meaning, reason) = legend.read_hold(sentence.terms[at], quantity)
  may_be_temperature = meaning is :hold(_) and sentence.may_be_temperature(at)
  (meaning, if may_be_temperature { :may_be_temperature } else { reason })
}

fn read_time(legend: Legend, sentence: Sentence, at: Int, quantity: Quantity) -> Verdict {
  is_ramp = is_ramp_time(sentence, at) or leads_into_move(sentence, at)
  is_held = any i in at - 2..at { means_hold(sentence.word(i)) }
  if is_ramp or (sentence.leads_to_target(at) and not is_held) {
    return (:tempo(:over(quantity.amount)), none)
  }

  legend.read_hold(sentence.terms[at], quantity)
}

fn goal_at(sentence: Sentence, survey: Survey, at: Int, degrees: F64) -> Goal? {
  cue = sentence.cue(at)
  is_compared = sentence.word(at + 1) is "cooler" | "lower" | "hotter" | "higher"
  if degrees <= largest_change and (is_compared or sentence.has_change_cue(at)) {
    if counts_something_else(sentence, at) { return none }
    direction = try if is_compared {
      direction_of(sentence.word(at + 1))
    } else {
      direction_of_change(sentence, survey, at)
    }

    return :change(if direction == :up { degrees } else { -degrees })
  }

  if cue == "from" { return :from(degrees) }
  if cue == "at" or means_hold(cue) { return :at(degrees) }
  next = if is_filler(sentence.word(at + 1)) { at + 2 } else { at + 1 }
  is_timed = sentence.word(next) == "for"
    or means_hold(sentence.word(next))
    or sentence.unit(next) == :minutes
  is_target = sentence.has_target_cue(at) or is_timed or sentence.unit(at) == :degrees
  if is_target and cue != "by" { :to(degrees) } else { none }
}

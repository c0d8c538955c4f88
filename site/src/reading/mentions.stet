// Finds the numbers that stand where a target or a change might, but don't say where to go. Taking
// one for a step could raise the peak. `at` is always the position of a temperature.
import ./sentence { Sentence, largest_change }
import ./survey { Survey }
import ./times { is_held }
import ./vocabulary {
  is_command, is_filler, is_sentence_word, means_arrival, means_hold, means_slowly,
}

const widest_range = 100.0

// As in "no higher than 1290", "instead of 1300" and "to 1280 (max 1300)", but not "to no more than
// 1280".
pub fn is_limit(notes: Sentence, survey: Survey, at: Int) -> Bool {
  lead = notes.look_back(at, is_filler)
  match notes.word(lead) {
    "than" => not means_arrival(notes.word(lead - 3)) or notes.word(lead - 2) != "no"
    "instead" | "exceed" | "exceeding" => true
    "max" | "maximum" | "limit" =>
      survey.targets.has_any_in(0, lead) and not notes.has_target_cue(lead)
    else => false
  }
}

// This finds the 1280 of "to 1260C - 1280C" and the 1100 of "hold at 1050 to 1100".
pub fn is_top_of_range(notes: Sentence, at: Int) -> Bool {
  if not notes.is_temperature(at - 2) or not notes.is_temperature(at) { return false }
  (cue, link) = (notes.cue(at - 2), notes.word(at - 1))
  is_placed = cue == "at" or means_hold(cue)
  is_linked = (link is "-" | "per" and (is_placed or cue == "to")) or (link == "to" and is_placed)
  (low, high) = (notes.amount(at - 2), notes.amount(at))
  is_close = largest_change < low < high <= low + widest_range

  // In "1 hour at 1000 → 1100 for 2 hours", each has a hold of its own.
  is_timed = notes.word(at + 1) == "for" or means_hold(notes.word(at + 1))
  is_step = has_speed(notes, at) or (is_timed and notes.unit(at - 4) == :minutes)
  is_linked and is_close and not is_step
}

// The cones in "hold 20 min until cone 6 bends" and "to 1200C to reach cone 6" are what the heat
// and the time add up to.
pub fn is_outcome(notes: Sentence, at: Int) -> Bool {
  lead = notes.look_back(at, word => is_filler(word) or word is "to" | "at" | "get" | "reach")
  is_after_hold =
    means_hold(notes.word(lead)) or (notes.unit(lead) == :minutes and is_held(notes, lead))
  is_after_target = notes.is_temperature(lead) and notes.cue(lead) == "to"
  cue = notes.cue(at)
  not has_speed(notes, at)
    and ((is_after_hold and cue != "at") or (is_after_target and cue != "to"))
}

fn has_speed(notes: Sentence, at: Int) -> Bool {
  notes.word(at + 1) is "at" | "over" | "in" and notes.unit(at + 2) is not none
}

// The numbers in "fire 30 pieces" and "increase the rate by 50" aren't degrees of heat.
pub fn counts_something_else(notes: Sentence, at: Int) -> Bool {
  object = if notes.cue(at) == "by" { notes.word(notes.look_back(at, is_filler) - 1) } else { "" }
  if object is "rate" | "ramp" | "time" or means_hold(object) { return true }

  next = notes.word(at + 1)
  is_noun = next == "%" or next.bytes.any(it => it is 'a'..='z')
  is_known = is_command(next)
    or is_sentence_word(next)
    or is_filler(next)
    or means_slowly(next)
    or next is "and" | "to" | "in" | "over" | "more" | "per" | "again" | "as" | "from" | "so"
  notes.unit(at) == :bare and notes.unit(at + 1) is none and is_noun and not is_known
}

// Finds the word that makes a time a hold or a ramp. `at` is always the position of a time.
import ./holders { ends_timed_hold, holder_before }
import ./sentence { Sentence }
import ./spelling { is_number_word, spelled_number }
import ./vocabulary { is_filler, means_moving, means_staying, qualifies_time }

pub fn is_ramp_time(notes: Sentence, at: Int) -> Bool {
  lead = lead_of(notes, at)
  match notes.word(lead) {
    // In "hold for over 3 hours", it means "more than".
    "over" => {
      verb = notes.word(notes.look_back(lead, word => word is "just" | "a" | "little" | "well"))
      verb != "for" and not means_staying(verb)
    }
    "in" | "within" | "across" | "take" => true
    "time" => notes.word(lead - 1) == "ramp"
    else => false
  }
}

// Gives the position of the "over" in "over a period of 3 hours".
fn lead_of(notes: Sentence, at: Int) -> Int {
  notes.look_back(at, word => is_filler(word) or qualifies_time(word))
}

// As in "a 3 hour ramp to 1000" and "3 hours from 1100 to 1000". The time in "1280 10 min cool to
// 1100" or "after 10 min cool to 1100" is a hold's.
pub fn leads_into_move(notes: Sentence, at: Int) -> Bool {
  lead = notes.look_back(at, is_filler)
  is_hold = notes.is_temperature(lead) or notes.word(lead) == "after" or is_held(notes, at)
  if is_hold or notes.terms[at].may_end_sentence { return false }
  var next = at + 1
  while means_moving(notes.word(next)) or notes.word(next) == "to" { next += 1 }
  if notes.word(next) == "from" {
    return notes.is_temperature(next + 1) and notes.leads_to_target(next + 1)
  }

  notes.word(next - 1) is "to" | "reach" and notes.is_temperature(next)
}

// Says whether the time has "for", or a word for holding that no other time has a better right to.
pub fn is_held(notes: Sentence, at: Int) -> Bool {
  notes.word(lead_of(notes, at)) == "for"
    or holder_before(notes, at, :plain) is not none
    or precedes_hold(notes, at)
}

// As in "about 3 hours of soaking", but not "about 9 hours hold 10 min".
fn precedes_hold(notes: Sentence, at: Int) -> Bool {
  word_at = if notes.word(at + 1) == "of" { at + 2 } else { at + 1 }
  if not means_staying(notes.word(word_at)) { return false }
  end = notes.stretch(word_at).1
  has_own_time = notes.unit(end) == :minutes
    or any later in word_at..end { notes.is_bare_hold(later) }
  not has_own_time or (ends_timed_hold(notes, word_at) and notes.word(end - 1) == "about")
}

// Says whether a number in words stands beside the time but isn't part of it, as in "an hour and
// half" and "one point five hours". Here the time may be a bare number.
pub fn has_uncounted_number(notes: Sentence, at: Int) -> Bool {
  if notes.word(at - 1) == "point" and spelled_number(notes.word(at)) is not none { return true }
  before = notes.look_back(at, links_numbers)
  if is_loose_number(notes, before, at) and notes.word(before - 1) != "the" { return true }
  if notes.terms[at].may_end_sentence { return false }
  var after = at + 1
  while notes.unit(after) is none
      and (links_numbers(notes.word(after)) or notes.word(after) is "," | "(") {
    after += 1
  }

  is_loose_number(notes, after, at)
}

fn links_numbers(word: Str) -> Bool {
  word is "and" | "a" | "of" | "or" | "to" | "-" | "+" | "plus" | "less" | "minus" | "point"
}

// One in another cell is about something else.
fn is_loose_number(notes: Sentence, at: Int, time: Int) -> Bool {
  place = notes.terms[time].place
  is_number_word(notes.word(at))
    and notes.unit(at) is none
    and (not place.is_ruled() or notes.terms[at].place == place)
}

// The times in "by 6:30" and "look every 30 min" say when, and not for how long.
pub fn is_moment(notes: Sentence, at: Int) -> Bool {
  is_of_day = notes.word(at + 1) is "am" | "pm" or notes.cue(at) is "at" | "by"
  (notes.word(at).has(':') and is_of_day)
    or (notes.word(at - 1) == "per" and notes.unit(at - 2) is none)
}

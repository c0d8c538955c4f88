// Finds the word for holding that a time belongs to, looking back from the time.
import ./directions { direction_of }
import ./estimates { is_total }
import ./sentence { Sentence }
import ./times { is_ramp_time }
import ./vocabulary {
  is_filler, means_hold, means_kiln, means_plain_hold, means_staying, means_taking,
}

// A `total` is a time such as "3 hours total". It could as well be the whole firing's, so it has
// a few rules that a `plain` one doesn't. Each is meant, and is explained where it applies.
pub type TimeKind = plain | total

// Gives the position of the nearest word for holding, if the time at `at` is its own. A vaguer
// word, such as "keep", has to stand close.
pub fn holder_before(notes: Sentence, at: Int, kind: TimeKind) -> Int? {
  var is_close = true, has_for = false
  for before in reverse 0..at {
    word = notes.word(before)
    if means_staying(word) {
      is_in_reach = means_plain_hold(word) or is_close or has_for
      return if is_in_reach and is_free(notes, before, at, kind) { before } else { none }
    }

    if ends_search(notes, before) { break }
    if kind == :total {
      // "Soak, about 3 hours" is a hold, but "soak, 3 hours total" isn't.
      if word is "," | "(" | ")" | "-" or means_taking(word) or gives_length(notes, before) {
        break
      }

      // As in "keep it glowing for a total of 3 hours". A plain time's "for" needs no holder.
      if word == "for" { has_for = true }

      // The total's own words don't count as standing between.
      if is_total(word) or word == "in" { continue }
    }

    if not is_place_word(notes, before) { is_close = false }
  }

  none
}

// Says whether the word at `holder` orders a hold, and has no other time than the one at `at`.
fn is_free(notes: Sentence, holder: Int, at: Int, kind: TimeKind) -> Bool {
  if notes.cue(holder) is "no" | "without" or ends_timed_hold(notes, holder) { return false }
  match kind {
    // Straight after its word, a plain time is the hold's even if another has "for".
    :plain => notes.cue(at) == notes.word(holder) or not is_followed_by_for(notes, at)
    :total => not is_counted_in(notes, holder) and not is_followed_by_for(notes, at)
  }
}

// The word in "total time with the holds" orders nothing, but the one in "with a hold of" does.
fn is_counted_in(notes: Sentence, holder: Int) -> Bool {
  match notes.cue(holder) {
    "with" => notes.word(holder - 1) != "a"
    "including" | "includes" | "counting" | "plus" | "after" | "before" => true
    else => false
  }
}

// This finds any time, even that of "hold 30" or "hold a few minutes".
pub fn gives_length(notes: Sentence, at: Int) -> Bool {
  is_bare = notes.unit(at) == :bare
    and not notes.may_be_temperature(at)
    and notes.cue(at) != "at"
    and notes.word(at + 1) != "for"
  is_bare or notes.unit(at) == :minutes or notes.word(at) is "hour" | "minute"
}

// These only say where a hold is, so a time after them is still close to its word.
fn is_place_word(notes: Sentence, at: Int) -> Bool {
  word = notes.word(at)
  is_place = notes.is_temperature(at) or word is "at" | "there" | "here" | "," | ")"
  is_place or is_filler(word) or means_kiln(word)
}

// A word for holding doesn't reach past another time, or into the next move.
pub fn ends_search(notes: Sentence, at: Int) -> Bool {
  word = notes.word(at)
  is_target =
    notes.is_temperature(at) and notes.cue(at) is "to" | "reach" | "reaches" | "hits" | ","
  is_move = direction_of(word) is not none and word is not "lower" | "higher" | "cooler" | "hotter"
  word is "." | "and" | "then"
    or notes.unit(at) is some(:minutes | :per_hour)
    or notes.is_bare_hold(at)
    or is_target
    or is_move
}

// This finds the last word of "a 10 minute hold", but not of "in 9 hours hold" or "hold 1 h hold".
pub fn ends_timed_hold(notes: Sentence, word_at: Int) -> Bool {
  time = word_at - 1
  if notes.unit(time) != :minutes or is_ramp_time(notes, time) { return false }
  if notes.terms[time].may_end_sentence or means_hold(notes.cue(time)) { return false }
  notes.word(word_at + 1) is "(" | "," or notes.word(time - 1) != "about"
}

// As in "hold at 1100 (about 2 hours) for 3 hours".
fn is_followed_by_for(notes: Sentence, at: Int) -> Bool {
  for later in at + 1..notes.terms.size {
    if notes.unit(later) == :minutes { return notes.cue(later) == "for" }
    if notes.word(later) is "." | "and" | "then" | "or" or notes.unit(later) is not none { break }
  }

  false
}

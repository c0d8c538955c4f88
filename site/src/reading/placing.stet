// A step's hold comes after its temperature, but a sentence may have them the other way round, as
// "hold 3 hours around 1100" does. Left in that order, the hold would go to the step before.
import ./holds { Passage }
import ./phrases { Phrase }

// Gives a sentence's phrases, with each hold moved to the step that it's for.
pub fn with_holds_placed(passage: Passage) -> List<Phrase> {
  // The odd places are for holds that move.
  var places = List.filled_by(passage.phrases.size, at => 2 * at)
  var phrases: List<Phrase> = passage.phrases, has_goal = false, taken: Int? = none
  for at, phrase in passage.phrases {
    if phrase.meaning is :hold(_) {
      taken = later_place_of(passage, at, has_goal)
      if taken is some(goal) {
        places[at] = 2 * goal + 1
        if is_guess(passage, at, goal) { phrases[at].reason = :placed_by_guess }
      }
    }

    if phrase.meaning is :goal(_) { has_goal = taken != at }
    if phrase.meaning is :hold(_) or may_end_step(passage, at) { has_goal = false }
  }

  if hold_before_move(passage) is some(at) and places[at] == 2 * at { places[at] = -1 }
  places.sorted_indexes((a, b) => a < b).map(at => phrases[at])
}

// Gives the position of a later temperature that the hold is at. If the hold `has_goal` before it,
// just a comma or a bracket doesn't give it another.
fn later_place_of(passage: Passage, hold: Int, has_goal: Bool) -> Int? {
  if goal_on_the_way(passage, hold) is some(goal) { return goal }
  sentence = passage.sentence
  lead = if sentence.word(hold + 1) is "hold" | "soak" { hold + 2 } else { hold + 1 }
  if sentence.word(lead) is "once" | "when" | "after" { return goal_awaited(passage, lead) }

  var has_comma = false
  for at in lead..passage.phrases.size {
    (word, meaning) = (sentence.word(at), passage.phrases[at].meaning)
    if meaning is :goal(:to(_)) {
      is_stated = sentence.word(lead) is "at" | "about" | "near" | "on" and not has_comma
      is_beside = sentence.word(at - 1) == "(" or not has_own_timing(passage, at)
      is_free = not has_goal and not may_end_step(passage, hold)
      return if is_stated or (is_beside and is_free) { at } else { none }
    }

    moves_on = meaning is :move | :tempo(_) | :slowly or word is "to" | "go" | "reach"
    if moves_on or ends_reach_of_hold(passage, at) { break }
    if word == "," { has_comma = true }
  }

  none
}

// Gives the position of the 1100 in "hold 3 hours on the way down, at 1100", where "down" starts no
// move. After a comma, those words may begin the next step.
pub fn goal_on_the_way(passage: Passage, hold: Int) -> Int? {
  sentence = passage.sentence
  var on = hold + 1
  while sentence.word(on) is "hold" | "soak" | "," | "(" | "-" { on += 1 }
  if sentence.word(on) != "on" or sentence.word(on + 2) != "way" { return none }
  var at = on + 3
  while sentence.word(at) is "back" | "down" | "up" | "," | ")" | "-" { at += 1 }
  if sentence.word(at) is not "at" | "about" | "near" { return none }

  goal = at + try passage.phrases[at..].find_where(it => it.meaning is not :nothing | :scale)
  is_place = passage.phrases[goal].meaning is :goal(:at(_) | :to(_)) and sentence.cue(goal) != "to"
  is_next_step = (sentence.word(on - 1) is "," | "-" or may_end_step(passage, hold))
    and has_own_timing(passage, goal)
  if is_place and not is_next_step { goal } else { none }
}

// After just a comma, the 1100 of "hold 10 min, 1100C" could be the next step's.
fn is_guess(passage: Passage, hold: Int, goal: Int) -> Bool {
  if goal_on_the_way(passage, hold) == goal { return false }
  between = passage.sentence.terms[hold + 1..goal]
  between.any(it => it.text == ",")
    or between.all(
      it => it.text is not "at" | "about" | "near" | "on" | "once" | "when" | "after" | "(" | ":"
    )
}

// As in "once it's down to 1100", but not "after that, cool to 1100".
fn goal_awaited(passage: Passage, lead: Int) -> Int? {
  for at in lead + 1..passage.phrases.size {
    if passage.phrases[at].meaning is :goal(:to(_) | :at(_) | :change(_)) { return at }
    is_of_hold = passage.sentence.word(at) is "," | "which" | "that" | "this" | "done" | "finished"
    if is_of_hold or ends_reach_of_hold(passage, at) { break }
  }

  none
}

// As in "1100C for 2 hours" and "1100C at 90C/h".
fn has_own_timing(passage: Passage, goal: Int) -> Bool {
  for at in goal + 1..passage.phrases.size {
    meaning = passage.phrases[at].meaning
    if meaning is :hold(_) | :lost_hold | :tempo(_) { return true }
    if meaning is :goal(_) | :move or may_end_step(passage, at) { break }
  }

  false
}

// The dot of "90C/h. 2 min" was dropped as an abbreviation's, but it may be a full stop.
fn may_end_step(passage: Passage, at: Int) -> Bool {
  passage.sentence.word(at) == "then" or passage.sentence.terms[at].may_end_sentence
}

fn ends_reach_of_hold(passage: Passage, at: Int) -> Bool {
  passage.phrases[at].meaning is :goal(_) | :hold(_) | :lost_hold
    or passage.sentence.word(at) is "then" | "and" | "before"
}

// This finds the hold of "Before cooling to 1100, hold 10 min", which comes first.
fn hold_before_move(passage: Passage) -> Int? {
  if passage.sentence.word(0) != "before" { return none }
  phrases = passage.phrases
  comma = try passage.sentence.terms.find_where(it => it.text == ",")
  hold = comma + try phrases[comma..].find_where(it => it.meaning is :goal(_) | :hold(_))
  has_move = phrases[..comma].any(it => it.meaning is :goal(_))
  if has_move and phrases[hold].meaning is :hold(_) and not passage.is_placed(hold) {
    hold
  } else {
    none
  }
}

// Finds the times that only say how long something lasts, and the step that each one is about.
import ./asides { Aside }
import ./directions { Direction, direction_of, speaks_of_fall }
import ./holds { Passage }
import ./marks { Marks }
import ./phrases { Phrase }
import ./remarks { Reason }
import ./sentence { Sentence }
import ./times { is_held, is_ramp_time }
import ./tokens { Span }
import ./vocabulary { begins_advice, is_filler, means_hold, means_taking }

// A loose one is just "about 3 hours", which a table's heading can still make a hold. `direction`
// is that of "the climb takes" or "to cool".
pub data Estimate {
  minutes: F64,
  span: Span,
  is_total: Bool,
  is_loose: Bool,
  direction: Direction?,
}

pub fn is_total(word: Str) -> Bool { word is "total" | "totals" | "totaling" | "totalling" }

// "The whole firing takes 14 hours" and "about 14 hours in all" are totals too.
pub fn is_of_whole(aside: Sentence) -> Bool {
  any at in 0..aside.terms.size {
    aside.word(at) is "whole" | "entire" | "altogether" | "overall"
      or (aside.word(at) == "all" and aside.word(at - 1) is "in" | "it" | "this" | "that")
  }
}

// Gives the position of the word that makes a time an estimate: "total", "takes" or "about".
pub fn marker_of(notes: Sentence, at: Int) -> Int? {
  if notes.unit(at) != :minutes { return none }
  if total_of(notes, at) is some(total) { return total }
  if takes_before(notes, at) is some(takes) { return takes }
  about = try about_beside(notes, at)
  is_placed = notes.word(at + 1) == "at" and notes.is_temperature(at + 2)
  if is_placed or is_ramp_time(notes, at) or is_held(notes, at) { none } else { about }
}

// Gives the position of the word that makes a time a total.
pub fn total_of(notes: Sentence, at: Int) -> Int? {
  if notes.unit(at) != :minutes { return none }
  if total_before(notes, at) is some(total) { total } else { total_after(notes, at) }
}

// As in "total time to 1280: 9 hours", but not "9 hours total hold 10 min".
fn total_before(notes: Sentence, at: Int) -> Int? {
  start = notes.stretch(at).0
  total = start + try notes.terms[start..at].find_last_where(it => is_total(it.text))
  between = notes.terms[total + 1..at]
  has_amount = between.any(it => it.quantity is not none)
  says_hold = notes.cue(at) == "for" or between.any(it => means_hold(it.text))
  follows_time = notes.unit(notes.look_back(total, word => word == "in")) == :minutes
  is_anothers = if follows_time { has_amount or says_hold } else { has_amount and says_hold }
  if is_anothers { none } else { total }
}

// As in "14 hours in total" and "14 hours (total)", but not "hold 3 hours, total 14 hours".
fn total_after(notes: Sentence, at: Int) -> Int? {
  total = if is_total(notes.word(at + 1)) { at + 1 } else { at + 2 }
  if not is_total(notes.word(total)) or notes.unit(at + 1) is not none { return none }
  (start, end) = notes.stretch(total)
  is_the_nexts = notes.unit(end) == :minutes and total_before(notes, end) == total
  is_parted = start > at + 1 and (end > total + 1 or notes.word(at + 1) is not "(" | ",")
  if is_the_nexts or is_parted or notes.terms[at].may_end_sentence { none } else { total }
}

// As in "it takes me at least 8 hours", but not the order "take 4 hours to 600".
fn takes_before(notes: Sentence, at: Int) -> Int? {
  start = notes.stretch(at).0
  for before in reverse start..at {
    word = notes.word(before)
    if notes.unit(before) is not none or word == "for" or means_hold(word) { break }
    if not means_taking(word) { continue }
    is_order = word == "take"
      and (before == start or notes.word(before - 1) is ":" | "-" | "now" | "first" | "next")
    return if is_order { none } else { before }
  }

  none
}

// As in "about 8 hours" and "8 hours, roughly", but not "3 hours around 1100".
fn about_beside(notes: Sentence, at: Int) -> Int? {
  before = notes.look_back(at, word => word is "a" | "another" | "further")
  if notes.word(before) == "about" { return before }
  after = if notes.word(at + 1) is "," | "(" { at + 2 } else { at + 1 }
  is_last = notes.word(after + 1) is "" | "." | "," | ")" | "and" | "then"
  if notes.word(after) == "about" and is_last { after } else { none }
}

pub fn direction_in(aside: Sentence) -> Direction? {
  for at, term in aside.terms {
    if speaks_of_fall(term.text, :said) { return :down }
    is_limit = term.text == "up" and aside.word(at + 1) == "to"
    is_rising = direction_of(term.text) == Direction.up or term.text is "climbing" | "heating"
    if is_rising and not is_limit { return :up }
  }

  none
}

// Where a search for an estimate's step may end. Going back, that's at one of the `landmarks`.
// Going on, it's at one of the `ends`, or after a move at one of the `commas` too.
data Signs { landmarks: Marks, ends: Marks, commas: Marks, holds: Marks, words: Marks }

fn signs_in(notes: Passage) -> Signs {
  (sentence, size) = (notes.sentence, notes.phrases.size)
  Signs {
    landmarks: Marks(size, at => is_landmark(notes, at)),
    ends: Marks(size, at => is_goal(notes, at) or ends_reach_of_estimate(notes, at)),
    commas: Marks(size, at => {
      sentence.word(at) == "," and sentence.terms[at].aside is none and not leads_on(sentence, at)
    }),
    holds: Marks(
      size,
      at => notes.phrases[at].meaning is :hold(_) or means_hold(sentence.word(at)),
    ),
    words: Marks(size, at => sentence.word(at) != "."),
  }
}

// Gives each step's temperature any estimate that could time its ramp.
pub fn add_estimates(edit phrases: List<Phrase>, notes: Passage) {
  estimates = estimates_by_goal(notes)
  for edit phrase in phrases { phrase.estimate = estimates.get(phrase.span.start) }
}

// Each is under the offset of its step's temperature.
fn estimates_by_goal(notes: Passage) -> Map<Int, Estimate> {
  var estimates = Map<Int, Estimate>()
  if notes.sentence.terms.all(it => it.aside is none) { return estimates }
  signs = signs_in(notes)
  for at, term in notes.sentence.terms {
    some(:estimate(estimate)) = term.aside else continue
    if estimate.is_total or notes.phrases[at].reason != Reason.estimate { continue }
    goal = goal_timed_by(notes, signs, at, estimate) else continue
    _ = estimates.get_or_insert(notes.phrases[goal].span.start, estimate)
  }

  estimates
}

fn goal_timed_by(notes: Passage, signs: Signs, at: Int, estimate: Estimate) -> Int? {
  sentence = notes.sentence
  before = signs.landmarks.last_before(at)
  follows_move = before >= 0 and notes.phrases[before].meaning == :move
  later = goal_ahead(notes, signs, at, follows_move)

  // "About 4 hours to 600" looks forward, even straight after another step.
  if later is not none and leads_on(sentence, at) { return later }
  if is_goal(notes, before) { return before }
  if later is not none { return later }
  if sentence.word(before) != "." or not refers_back(sentence, before + 1, estimate) { return none }

  // After a hold, "this takes 14 hours" could be about the hold, or about the whole firing.
  goal = signs.landmarks.last_before(signs.words.last_before(before) + 1)
  if is_goal(notes, goal) and not signs.holds.has_any_in(goal, before) { goal } else { none }
}

fn leads_on(notes: Sentence, at: Int) -> Bool {
  notes.word(at + 1) is "to" | "up" | "down" and notes.terms[at + 1].aside is none
}

// This finds a sentence that's all about the one before, such as "This takes about 9 hours."
fn refers_back(notes: Sentence, start: Int, estimate: Estimate) -> Bool {
  first = notes.word(if notes.word(start) == "(" { start + 1 } else { start })
  first is "this" | "that" | "it" | "which" | "about" | "should" | "will"
    or means_taking(first)
    or estimate.direction is not none
}

fn is_goal(notes: Passage, at: Int) -> Bool {
  at >= 0 and notes.phrases[at].meaning is :goal(:to(_) | :at(_) | :change(_))
}

// A landmark is a step's temperature, or a sign that the notes have gone on to something else.
fn is_landmark(notes: Passage, at: Int) -> Bool {
  (term, phrase) = (notes.sentence.terms[at], notes.phrases[at])
  is_sign = phrase.meaning is :move | :lost_hold | :cone(_)
    or term.text is "." | "then" | "off"
    or term.may_end_sentence
    or begins_advice(term.text)
  term.aside is none and (is_goal(notes, at) or is_sign or notes.is_stray(at))
}

// In "let it cool (about 12 hours), reheat to 800", the 800 is another step's.
fn goal_ahead(notes: Passage, signs: Signs, at: Int, follows_move: Bool) -> Int? {
  end = signs.ends.first_from(at + 1)
  if end == notes.phrases.size or (follows_move and signs.commas.has_any_in(at + 1, end)) {
    return none
  }

  if is_goal(notes, end) { end } else { none }
}

fn ends_reach_of_estimate(notes: Passage, at: Int) -> Bool {
  meaning = notes.phrases[at].meaning
  is_sign = notes.sentence.word(at) == "and"
    or meaning is :tempo(:per_hour(_))
    or (is_landmark(notes, at) and meaning != :move)
  is_sign and notes.sentence.terms[at].aside is none
}

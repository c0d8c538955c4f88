// Finds the times that read as holds but mustn't be run: one whose temperature was left out, and a
// wait for the kiln to cool.
import ../rules/scales { Scale }
import ./handling { opens_kiln_after, switches_off, switches_off_at }
import ./phrases { Goal, Phrase, Verdict }
import ./quantities { Quantity }
import ./remarks { Reason }
import ./sentence { Sentence }
import ./vocabulary { direction_of }

// A sentence, with a phrase for each of its terms.
pub data Passage { sentence: Sentence, phrases: [Phrase] }

// What has happened since the last step, which went to `target`.
pub type Course { target: Quantity? = none, has_stray: Bool = false, is_off: Bool = false }

pub fn Course.new() -> Course { Course {} }

pub fn Course.is_at(self, cone: Quantity) -> Bool { @target is some(it) and it.reaches(cone) }

// Takes note of one phrase, and gives a new verdict on a hold that's in doubt.
pub fn Course.follow(edit self, passage: Passage, at: Int) -> Verdict? {
  sentence = passage.sentence
  match passage.phrases[at].meaning {
    :goal(_) => self = Course {
      target: sentence.terms[at].quantity,
      is_off: switches_off_at(sentence, at),
    }
    :hold(_) if @has_lost_temperature(passage, at) => return (:lost_hold, :lost_temperature)
    :hold(_) if @is_off or opens_kiln_after(sentence, at) => return @judge_wait(passage, at)
    _ if passage.is_stray(at) => @has_stray = true
    else => if switches_off(sentence, at) { @is_off = true }
  }

  none
}

// The time at `at` comes after switching off, or before opening the kiln.
fn Course.judge_wait(self, passage: Passage, at: Int) -> Verdict? {
  verb = passage.sentence.hold_verb(at)
  if verb is "hold" | "holding" | "soak" | "soaking" or passage.is_placed(at) { return none }

  goal = if @is_off { none } else { passage.own_goal(at) }
  if goal is some(:at(_)) { return none }
  is_wait = verb is "wait" | "sit" | "rest" | ""
    or passage.sentence.clause_has(at, word => word is "closed" | "shut")
  if is_wait and goal is none {
    (:lost_hold, :wait)
  } else {
    (passage.phrases[at].meaning, :may_be_wait)
  }
}

fn Course.has_lost_temperature(self, passage: Passage, at: Int) -> Bool {
  if passage.is_placed(at) { return false }
  goal = passage.goal_before(at) else return @has_stray or passage.has_rival_after(at)
  next = passage.sentence.word(at + 1)
  says_where = next is "at" | "near" | "about" | "between" | "above" | "below"
  (says_where and passage.is_rival(at + 2)) or any between in goal..at { passage.is_rival(between) }
}

fn Passage.goal_before(self, at: Int) -> Int? {
  @phrases[..at].find_last_where(it => it.meaning is :goal(_))
}

// This finds the 1100 of "cool to 1100 and rest 3 hours", unless "then" or a hold comes between.
fn Passage.own_goal(self, at: Int) -> Goal? {
  start = try @goal_before(at)
  is_parted = any between in start..at {
    @sentence.word(between) == "then" or @phrases[between].meaning is :hold(_) | :lost_hold
  }

  if not is_parted and @phrases[start].meaning is :goal(goal) { goal } else { none }
}

// As in "hold 3 hours at 1100", but not "wait 24 hours before opening at 100".
fn Passage.is_placed(self, at: Int) -> Bool {
  for later in at + 1..@phrases.size {
    if @sentence.word(later) == "before" { break }
    meaning = @phrases[later].meaning
    if meaning is not :nothing | :scale { return meaning is :goal(:at(_)) }
  }

  false
}

// A stray is a temperature that's left out. A bare number counts if a kiln could be set to it.
pub fn Passage.is_stray(self, at: Int) -> Bool {
  if not @sentence.is_temperature(at) { return false }
  if @phrases[at].meaning is :cone(_) { return true }
  if @phrases[at].reason != Reason.unread or @sentence.word(at + 1) == "%" { return false }
  quantity = @sentence.terms[at].quantity else panic("a temperature is a quantity")
  is_settable = F64(Scale.celsius.room) <= quantity.amount <= F64(Scale.fahrenheit.hottest)
  is_settable
    or quantity.unit != :bare
    or @sentence.cue(at) == "cone"
    or @sentence.has_change_cue(at)
}

// A rival is a stray that could be meant for a hold in its own sentence. Those in "never above
// 1300" and "1100C or 1050C" aren't.
fn Passage.is_rival(self, at: Int) -> Bool {
  @is_stray(at) and not @sentence.is_negated(at) and not @sentence.is_restatement(at)
}

// As in "hold 3 hours, ideally near 1050", but not "hold 10 minutes, or 20".
fn Passage.has_rival_after(self, at: Int) -> Bool {
  for later in at + 1..@phrases.size {
    word = @sentence.word(later)
    is_next_step = @phrases[later].meaning is :goal(_) | :hold(_) or direction_of(word) is not none
    if is_next_step or word is "then" | "and" | "open" | "unload" | "because" { break }
    if @is_rival(later) and not @sentence.is_small_number(later) { return true }
  }

  false
}

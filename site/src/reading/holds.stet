// Finds the times that read as holds but mustn't be run: one whose temperature was left out, and a
// wait for the kiln to cool.
import ../rules/scales { Scale }
import ./directions { direction_of }
import ./handling { switches_off, switches_off_at }
import ./marks { Marks }
import ./phrases { Goal, Phrase, Verdict }
import ./placing { goal_on_the_way }
import ./quantities { Quantity, is_warm_room }
import ./remarks { Reason }
import ./sentence { Sentence }
import ./survey { Survey }

// A sentence, with a phrase for each of its terms.
pub data Passage { sentence: Sentence, phrases: [Phrase] }

// Where a passage has its temperatures, their rivals, and a "then" or a hold that parts one from a
// later time.
data Layout { goals: Marks, rivals: Marks, partings: Marks }

// What has happened since the last step, which went to `target`.
pub type Course { target: Quantity? = none, has_stray: Bool = false, is_off: Bool = false }

pub fn Course.new() -> Course { Course {} }

pub fn Course.is_at(self, cone: Quantity) -> Bool { @target is some(it) and it.reaches(cone) }

// Says whether a row's "From" is where the kiln is. At first, that's no more than a warm room.
pub fn Course.sets_out_from(self, start: Quantity, scale: Scale?) -> Bool {
  if @target is some(it) { return it.amount == start.amount }
  is_warm_room(start.amount, start.scale else (scale else Scale.celsius))
}

// Takes note of each phrase, and gives the position of each hold that's in doubt, with a new
// verdict.
pub fn Course.follow(edit self, passage: Passage, survey: Survey) -> List<(Int, Verdict)> {
  (sentence, layout) = (passage.sentence, passage.layout(survey))
  var doubted = List<(Int, Verdict)>()
  for at, phrase in passage.phrases {
    match phrase.meaning {
      :goal(_) => self = Course {
        target: sentence.terms[at].quantity,
        is_off: switches_off_at(sentence, survey, at),
      }
      :hold(_) if @has_lost_temperature(passage, layout, at) =>
        doubted.push((at, (:lost_hold, :lost_temperature)))
      :hold(_) if @is_off or at < survey.open_until => {
        if @judge_wait(passage, survey, layout, at) is some(verdict) { doubted.push((at, verdict)) }
      }
      _ if passage.is_stray(at) => @has_stray = true
      else => if switches_off(sentence, survey, at) { @is_off = true }
    }
  }

  doubted
}

// A rival is a stray that could be meant for a hold in its own sentence. Those in "never above
// 1300" and "1100C or 1050C" aren't.
fn Passage.layout(self, survey: Survey) -> Layout {
  size = @phrases.size
  Layout {
    goals: Marks(size, at => @phrases[at].meaning is :goal(_)),
    rivals: Marks(size, at => {
      is_limit = @phrases[at].reason == Reason.limit or survey.is_negated(@sentence, at)
      @is_stray(at) and not is_limit and not @sentence.is_restatement(at)
    }),
    partings: Marks(
      size,
      at => @sentence.word(at) == "then" or @phrases[at].meaning is :hold(_) | :lost_hold,
    ),
  }
}

fn Layout.is_rival(self, at: Int) -> Bool { @rivals.has_any_in(at, at + 1) }

// The time at `at` comes after switching off, or before opening the kiln.
fn Course.judge_wait(self, passage: Passage, survey: Survey, layout: Layout, at: Int) -> Verdict? {
  verb = survey.hold_verb(passage.sentence, at)
  if verb is "hold" | "holding" | "soak" | "soaking" or passage.is_placed(at) { return none }

  goal = if @is_off { none } else { passage.own_goal(layout, at) }
  if goal is some(:at(_)) { return none }
  is_wait = verb is "wait" | "sit" | "rest" | "" or survey.clause_has(at, survey.closing)
  if is_wait and goal is none {
    (:lost_hold, :wait)
  } else {
    (passage.phrases[at].meaning, :may_be_wait)
  }
}

fn Course.has_lost_temperature(self, passage: Passage, layout: Layout, at: Int) -> Bool {
  if passage.is_placed(at) { return false }
  goal = layout.goals.last_before(at)
  if goal < 0 { return @has_stray or passage.has_rival_after(layout, at) }
  next = passage.sentence.word(at + 1)
  says_where = next is "at" | "near" | "about" | "between" | "above" | "below"
  (says_where and layout.is_rival(at + 2)) or layout.rivals.has_any_in(goal, at)
}

// This finds the 1100 of "cool to 1100 and rest 3 hours", unless "then" or a hold comes between.
fn Passage.own_goal(self, layout: Layout, at: Int) -> Goal? {
  start = layout.goals.last_before(at)
  if start < 0 or layout.partings.has_any_in(start, at) { return none }
  if @phrases[start].meaning is :goal(goal) { goal } else { none }
}

// As in "hold 3 hours at 1100", but not "wait 24 hours before opening at 100".
pub fn Passage.is_placed(self, at: Int) -> Bool {
  if goal_on_the_way(self, at) is not none { return true }
  for later in at + 1..@phrases.size {
    if @sentence.word(later) == "before" { break }
    meaning = @phrases[later].meaning
    if meaning is not :nothing | :scale { return meaning is :goal(:at(_)) }
  }

  false
}

// A stray is a temperature that's left out. A bare number counts if a kiln could be set to it.
pub fn Passage.is_stray(self, at: Int) -> Bool {
  if not @sentence.is_temperature(at) { return false }
  if @phrases[at].meaning is :cone(_) { return true }
  if @phrases[at].reason is not some(:unread | :limit | :unsettled)
      or @sentence.word(at + 1) == "%" {
    return false
  }

  quantity = @sentence.terms[at].quantity else panic("a temperature is a quantity")
  is_settable = F64(Scale.celsius.room) <= quantity.amount <= F64(Scale.fahrenheit.hottest)
  is_settable
    or quantity.unit != :bare
    or @sentence.cue(at) == "cone"
    or @sentence.has_change_cue(at)
}

// As in "hold 3 hours, ideally near 1050", but not "hold 10 minutes, or 20".
fn Passage.has_rival_after(self, layout: Layout, at: Int) -> Bool {
  for later in at + 1..@phrases.size {
    word = @sentence.word(later)
    is_next_step = @phrases[later].meaning is :goal(_) | :hold(_) or direction_of(word) is not none
    if is_next_step or word is "then" | "and" | "open" | "unload" | "because" { break }
    if layout.is_rival(later) and not @sentence.is_small_number(later) { return true }
  }

  false
}

// Leaves out a hold that would keep the kiln at a temperature that the notes didn't mean.
import ../rules/scales { Scale }
import ./phrases { Phrase }
import ./quantities { Quantity }
import ./remarks { Reason }
import ./sentence { Sentence }
import ./vocabulary { direction_of }

// A sentence, with a phrase for each of its terms.
pub data Passage { sentence: Sentence, phrases: [Phrase] }

// What has happened since the last step, which went to `target`.
pub type Course { target: Quantity? = none, has_stray: Bool = false }

pub fn Course.new() -> Course { Course {} }

pub fn Course.is_at(self, cone: Quantity) -> Bool { @target is some(it) and it.reaches(cone) }

// Takes note of one phrase. If it's a hold that has to be left out, this says why.
pub fn Course.follow(edit self, passage: Passage, at: Int) -> Reason? {
  match passage.phrases[at].meaning {
    :goal(_) => self = Course { target: passage.sentence.terms[at].quantity }
    :hold(_) if @has_lost_temperature(passage, at) => return :lost_temperature
    else => if passage.is_stray(at) { @has_stray = true }
  }

  none
}

fn Course.has_lost_temperature(self, passage: Passage, at: Int) -> Bool {
  if passage.is_placed(at) { return false }
  goal = passage.goal_before(at) else return @has_stray or passage.has_rival_after(at)
  is_placed_astray = passage.sentence.word(at + 1) is "at" | "near" | "about" | "between" | "above"
      | "below"
    and passage.is_rival(at + 2)
  is_placed_astray or any between in goal..at { passage.is_rival(between) }
}

fn Passage.goal_before(self, at: Int) -> Int? {
  @phrases[..at].find_last_where(it => it.meaning is :goal(_))
}

// As in "hold 3 hours at 1100".
fn Passage.is_placed(self, at: Int) -> Bool {
  next = @phrases[at + 1..].first_where(it => it.meaning is not :nothing | :scale)
  next?.meaning is some(:goal(:at(_)))
}

// A stray is a temperature that's left out. A bare number counts if a kiln could be set to it.
fn Passage.is_stray(self, at: Int) -> Bool {
  if not @sentence.is_temperature(at) { return false }
  if @phrases[at].meaning is :cone(_) { return true }
  if @phrases[at].reason != Reason.unread or @sentence.word(at + 1) == "%" { return false }
  quantity = @sentence.terms[at].quantity else panic("a temperature is a quantity")
  is_settable = F64(Scale.celsius.room) <= quantity.amount <= F64(Scale.fahrenheit.hottest)
  is_settable
    or quantity.unit != :bare
    or @sentence.cue(at) == "cone"
    or @sentence.has_change_cue(at)
}

// A rival is a stray that could be meant for a hold in its own sentence. Those in "never above
// 1300" and "1100C or 1050C" aren't.
fn Passage.is_rival(self, at: Int) -> Bool {
  @is_stray(at) and not @sentence.is_negated(at) and not @sentence.is_restatement(at)
}

// As in "hold 3 hours, ideally near 1050", but not "hold 10 minutes, or 20".
fn Passage.has_rival_after(self, at: Int) -> Bool {
  for later in at + 1..@phrases.size {
    is_onward = @sentence.word(later) is "then" | "and" | "open" | "unload" | "because"
    if is_onward
        or @phrases[later].meaning is :goal(_)
        or direction_of(@sentence.word(later)) is not none {
      return false
    }

    if @is_rival(later) and not @sentence.is_small_number(later) { return true }
  }

  false
}

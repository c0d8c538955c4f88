// Finds the speeds that could be taken for a neighboring step's, such as the time in "150C/h to
// 1280, in 8 hours. Cool to 1100".
import ./holds { Passage }
import ./phrases { Phrase }
import ./sentence { Sentence }

// Which temperature a speed may go with. A row's is `ahead`, since its rate is put first.
pub type Reach = either | back | ahead

pub fn add_reaches(edit phrases: List<Phrase>, notes: Passage) {
  reaches = reaches_in(notes)
  for edit phrase in phrases {
    if reaches.get(phrase.span.start) is some(reach) { phrase.reach = reach }
  }
}

// Gives the reach of each tempo that has only one, under its offset. One that has a temperature
// before it in its sentence, and none after, reaches back, unless "then" or a move has begun a new
// step.
fn reaches_in(notes: Passage) -> Map<Int, Reach> {
  var reaches = Map<Int, Reach>(), waiting = List<Int>(), follows_goal = false
  var is_after_label = false
  for at, phrase in notes.phrases {
    match phrase.meaning {
      :goal(_) => {
        (waiting, follows_goal) = ([], true)
        is_after_label = is_temperature_label(notes.sentence.cue(at))
      }
      :move => follows_goal = false
      :tempo(_) if phrase.reach != :either => {}
      :tempo(_) if follows_goal => waiting.push(phrase.span.start)
      // In notes that put "Temp:" before "Rate:", the next label is the next step's.
      :tempo(_) if not is_after_label and precedes_label(notes.sentence, at) =>
        reaches[phrase.span.start] = :ahead
      else => {}
    }

    if not ends_step(notes.sentence, at) { continue }
    for start in replace(edit waiting, []) { reaches[start] = :back }
    follows_goal = false
  }

  reaches
}

fn is_temperature_label(word: Str) -> Bool { word is "temp" | "temperature" | "target" }

fn precedes_label(notes: Sentence, at: Int) -> Bool {
  notes.word(at + 1) is "." | "," and is_temperature_label(notes.word(at + 2))
}

// A line may be wrapped between a rate and its "to".
pub fn ends_step(notes: Sentence, at: Int) -> Bool {
  is_stop = notes.word(at) == "." or notes.terms[at].may_end_sentence
  notes.word(at) == "then" or (is_stop and notes.word(at + 1) != "to")
}

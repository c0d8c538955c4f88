// Finds where a sentence has the potter open the vents, open the kiln or switch it off.
import ./directions { speaks_of_fall }
import ./marks { Marks }
import ./sentence { Sentence }
import ./survey { Survey }
import ./vocabulary { is_filler, means_kiln, means_speed, means_vent }

// Says whether the word at `at` opens the vents or the peepholes.
pub fn opens_vents(sentence: Sentence, vent_fences: Marks, at: Int) -> Bool {
  sentence.word(at) is "open" | "opening" and means_vent(sentence.word(vent_fences.first_from(at)))
}

pub fn ends_vent_search(word: Str) -> Bool {
  means_vent(word) or word is "to" | "and" | "or" | "," | "then" | "with"
}

// This finds where "slowly cool it to 1100" starts.
pub fn cools_to_target(sentence: Sentence, survey: Survey, at: Int) -> Bool {
  word = sentence.word(at)
  verb = if means_speed(word) { at + 1 } else { at }
  speaks_of_fall(sentence.word(verb), :said)
    and survey.targets.has_any_in(verb, sentence.terms.size)
}

// "With the lid open" and "without opening" don't open it.
pub fn opens_kiln(sentence: Sentence, vent_fences: Marks, at: Int) -> Bool {
  if sentence.word(at) is not "open" | "opening" | "opened" | "unload" | "unloading" | "unloaded" {
    return false
  }

  lead = sentence.word(
    sentence.look_back(at, word => word is "the" | "lid" | "door" | "kiln" | "it" | "propped")
  )
  is_of_vents = opens_vents(sentence, vent_fences, at) or means_vent(lead)
  not is_of_vents and lead is not "with" | "without" | "keep" | "leave"
}

// This finds the "off" of "turn the kiln off" or "kiln off", but not of "turn the fan off".
pub fn switches_off(sentence: Sentence, survey: Survey, at: Int) -> Bool {
  before = sentence.word(at - 1)
  says_off = match sentence.word(at) {
    "off" => before is "" | "," | "and" | "then" | "kiln" | "elements" | "is"
      or survey.clause_has(at, survey.switching)
    "down" => {
      verb = sentence.look_back(at, word => is_filler(word) or means_kiln(word))
      sentence.word(verb) is "shut" | "shuts" | "power"
    }
    "shutdown" | "unplug" => true
    else => false
  }

  object = sentence.word(if sentence.word(at + 1) == "the" { at + 2 } else { at + 1 })
  says_off
    and not is_ventilation(before)
    and not is_ventilation(object)
    and not survey.is_negated(sentence, at)
}

fn is_ventilation(word: Str) -> Bool { means_vent(word) or word == "fan" }

// This finds the 800 of "switch off at 800", which is reached before the kiln is off.
pub fn switches_off_at(sentence: Sentence, survey: Survey, at: Int) -> Bool {
  switches_off(sentence, survey, sentence.look_back(at, leads_to_arrival))
}

fn leads_to_arrival(word: Str) -> Bool {
  is_filler(word) or means_kiln(word) or word is "at" | "when" | "once" | "reaches" | "hits"
}

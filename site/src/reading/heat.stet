// "Heat" is a verb for going up in "heat to 600", and a thing that goes down in "lower the heat".
// Every rule that tells the two apart is here.
import ./directions { Direction, direction_of }
import ./sentence { Sentence }
import ./vocabulary { is_filler, joins_order, means_kiln, means_speed }

// What "heat" or "fire" does before an amount. These are "cut the kiln's heat", "boost the heat",
// "now heat it" and "lose heat".
pub type HeatUse = lowered | raised | order | unclear

// Gives none for any other word.
pub fn use_of_heat(sentence: Sentence, at: Int) -> HeatUse? {
  if sentence.word(at) is not "heat" | "fire" { return none }
  verb = sentence.look_back(at, word => word is "the" | "your" or means_kiln(word))

  // The dip of "after the dip heat 50 degrees" is no verb, and an order can follow it.
  match direction_given_by(sentence.word(verb)) {
    some(:down) if not sentence.follows_article(verb) => return :lowered
    some(:up) => return :raised
    else => {}
  }

  is_opening = fits_order(sentence, at - 1) or sentence.follows_article(at - 1)
  is_order = is_opening and fits_order(sentence, at + 1) and not sentence.is_noun(at)
  if is_order { :order } else { :unclear }
}

// Some verbs only give a direction with "the heat" after them.
table direction_given_by(verb: Str) -> Direction? {
  "boost" or "bump" or "lift" or "push" or "raising" or "increasing" => :up
  "cut" or "cutting" or "lowering" or "reducing" or "decreasing" or "dropping" => :down
  else => direction_of(verb)
}

// Says whether the term at `at` could stand beside the verb in an order to heat.
fn fits_order(sentence: Sentence, at: Int) -> Bool {
  word = sentence.word(at)
  is_word = word.bytes.any(it => it is 'a'..='z') and sentence.unit(at) is none
  not is_word or is_filler(word) or means_kiln(word) or means_speed(word) or joins_order(word)
}

// Before a target, it's enough to know that the heat of "lower the heat to 1100" is no verb. The
// number says where to go, so a slip here can't send the kiln the wrong way as an amount could.
pub fn is_the_heat(sentence: Sentence, at: Int) -> Bool {
  before = sentence.word(at - 1)
  sentence.word(at) == "heat" and (before == "the" or direction_of(before) is some(:down))
}

// Says whether a line's end between two words would part the heat from what lowers it, and so turn
// it into an order. Few words count, since a line may well end in "cool" or "drop".
pub fn parts_the_heat(before: Str, after: Str) -> Bool {
  after == "heat" and before is "the" | "lower" | "reduce" | "decrease" | "cut"
}

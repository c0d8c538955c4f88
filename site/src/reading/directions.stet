// The words for going up and down. To find which way a step is told to go, use `direction_of`. To
// find whether the kiln is cooling, even where nothing orders it to, use `speaks_of_fall`.
import ./vocabulary { set_of }

pub type Direction = up | down

const rising =
  set_of("up heat reheat climb raise rise increase warm preheat fire refire hotter higher")

const falling =
  set_of("down cool drop dip fall lower crash descend decrease reduce cooler downfire")

// Gives the way that a word orders the kiln to go.
pub fn direction_of(word: Str) -> Direction? {
  if rising.has(word) { :up } else if falling.has(word) { :down } else { none }
}

// This is for checking a target against its verb. One can fire to a cooler temperature, and reduce
// or slow down on the way to a hotter one, so those give none.
pub fn plain_direction_of(word: Str) -> Direction? {
  if word is "fire" | "reduce" | "down" | "increase" | "decrease" | "higher" | "lower" {
    none
  } else {
    direction_of(word)
  }
}

// How plainly a word speaks of a fall. Each of these takes in the ones before it, so the more harm
// it would do to miss a fall, the further down a caller goes.
pub type Plainness =
  // The word orders or names it. That's enough to make a step, or to say what an estimate is of.
  | said
  // It shows that the kiln cools. That's enough to keep the step before from being a title.
  | shown
  // It may mean less heat. That's enough to doubt a rise.
  | hinted

pub fn speaks_of_fall(word: Str, at_least: Plainness) -> Bool {
  falling.has(word) or (plainness_of(word) is some(it) and Int(it) <= Int(at_least))
}

// These are the words besides those that order a fall.
table plainness_of(word: Str) -> Plainness? {
  "cools" or "cooling" or "drops" or "falls" => :said
  "cooled" or "dropped" or "dropping" or "fallen" or "falling" => :shown
  "lowering" or "crashing" or "descending" or "freefall" or "naturally" => :shown
  "cut" or "cutting" or "reducing" or "decreasing" => :hinted
  "ease" or "off" or "less" or "lessen"      => :hinted
  else                                       => none
}

// The words that potters use for the parts of a firing.

pub type Direction = up | down

const rising = "up heat reheat climb raise rise increase warm preheat fire hotter higher"
const falling = "down cool drop dip fall lower crash descend decrease reduce cooler downfire"
const full_speed = "afap asap full fast crash quickly rapidly naturally freely freefall flat"
const slow_speed = "slow slowly gently gradually"
const changing = "lower drop raise reduce increase decrease"
const kiln_words = "it its kiln ' ’ s temp temperature"
const holding = "hold holding soak soaking dwell candle sit stay rest wait keep maintain"

const staying =
  "holds held soaks soaked sits sitting stays staying resting leave remain stand pause"

const going = "go ramp take bring return continue peak top target temp temperature then"
const filler = "about exactly the a of further another : = ( -"

const sentence_words =
  "the a your my it is are then at for with during after before when than or if not "
    + "few several some slowly overnight temperatures temps rates holds"

const negating = "never not don dont avoid"
const cautioning = "if unless open unload above below between because"

const switching =
  "switch switches switched switching turn turns turned turning shut shuts shutting power cut"

const vents = "vent vents peephole peepholes peep peeps spyhole spyholes spy"

fn is_among(word: Str, words: Str) -> Bool { words.words().any(it => it == word) }

pub fn direction_of(word: Str) -> Direction? {
  if is_among(word, rising) { :up } else if is_among(word, falling) { :down } else { none }
}

pub fn means_full_speed(word: Str) -> Bool { is_among(word, full_speed) }
pub fn means_slowly(word: Str) -> Bool { is_among(word, slow_speed) }
pub fn means_hold(word: Str) -> Bool { is_among(word, holding) }
pub fn means_taking(word: Str) -> Bool { word is "take" | "takes" | "taking" | "took" | "taken" }
pub fn means_change(word: Str) -> Bool { is_among(word, changing) }

// These show that the time beside them is a hold, though not all of them order one.
pub fn means_staying(word: Str) -> Bool { means_hold(word) or is_among(word, staying) }

// A temperature after one of these is where the kiln is to go.
pub fn means_arrival(word: Str) -> Bool {
  word is "to" | "at" | "reach" | "reaches" | "hits" | "peak" | "target" | "temp" | "temperature"
}

// These make up "the kiln's temperature", and its shorter forms.
pub fn means_kiln(word: Str) -> Bool { is_among(word, kiln_words) }

// These can stand between a number and the word that says what it's for.
pub fn is_filler(word: Str) -> Bool { is_among(word, filler) }

// A table's heading does without these.
pub fn is_sentence_word(word: Str) -> Bool { is_among(word, sentence_words) }

// What follows one of these is advice, as in "never go above 1300".
pub fn begins_advice(word: Str) -> Bool { is_negation(word) or is_among(word, cautioning) }
pub fn is_negation(word: Str) -> Bool { is_among(word, negating) }

pub fn means_switch(word: Str) -> Bool { is_among(word, switching) }
pub fn means_vent(word: Str) -> Bool { is_among(word, vents) }

pub fn means_cooling(word: Str) -> Bool {
  direction_of(word) == Direction.down or word is "cools" | "cooling" | "drops" | "falls"
}

pub fn is_command(word: Str) -> Bool {
  direction_of(word) is not none
    or means_full_speed(word)
    or means_hold(word)
    or is_among(word, going)
}

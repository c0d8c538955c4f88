// The words that potters use for the parts of a firing, apart from those for up and down.
import ./directions { direction_of }

const full_speed =
  set_of("afap asap full fast crash quickly rapidly naturally freely freefall flat")

const slow_speed = set_of("slow slowly gently gradually")
const changing = set_of("lower drop raise reduce increase decrease")
const kiln_words = set_of("it its kiln ' ’ s temp temperature")
const holding = set_of("hold holding soak soaking dwell candle sit stay rest wait keep maintain")

const staying =
  set_of("holds held soaks soaked sits sitting stays staying resting leave remain stand pause")

const going = set_of("go ramp take bring return continue peak top target temp temperature then")
const filler = set_of("about exactly the a of further another : = ( -")

const joining = set_of("and then now next first finally again back re pre to by at in over for")

const moving = set_of("ramp go get reach cooling heating climbing dropping")
const qualifiers = set_of("next period course space just only under at least most")

const sentence_words = set_of(
  "the a your my it is are then at for with during after before when than or if not "
    + "few several some slowly overnight temperatures temps rates holds"
)

const negating = set_of("never not don dont cannot cant shouldnt mustnt avoid")
const cautioning = set_of("if unless open unload above below between because")

const switching = set_of(
  "switch switches switched switching turn turns turned turning shut shuts shutting power cut"
)

const vents = set_of("vent vents peephole peepholes peep peeps spyhole spyholes spy")

pub fn set_of(words: Str) -> Set<Text> { Set.of(words.words().map(it => "{it}")) }

pub fn means_full_speed(word: Str) -> Bool { full_speed.has(word) }
pub fn means_slowly(word: Str) -> Bool { slow_speed.has(word) }
pub fn means_speed(word: Str) -> Bool { means_slowly(word) or means_full_speed(word) }
pub fn means_hold(word: Str) -> Bool { holding.has(word) }
pub fn means_taking(word: Str) -> Bool { word is "take" | "takes" | "taking" | "took" | "taken" }

// These take an amount even when they're clipped, as in "lower temp 50".
pub fn means_change(word: Str) -> Bool { changing.has(word) }

// A speed such as "crash" isn't one of these, since it leaves no room for a time.
pub fn means_moving(word: Str) -> Bool {
  is_verb = direction_of(word) is not none and not means_full_speed(word)
  is_verb or means_slowly(word) or moving.has(word)
}

// These can stand between a time and its "over" or "for".
pub fn qualifies_time(word: Str) -> Bool { qualifiers.has(word) }

pub fn is_other_time_unit(word: Str) -> Bool {
  word is "s" | "sec" | "secs" | "second" | "seconds" | "day" | "days" | "week" | "weeks"
}

// Unlike "keep" or "rest", these can hardly be about anything else.
pub fn means_plain_hold(word: Str) -> Bool {
  word is "hold" | "holding" | "soak" | "soaking" | "dwell" | "candle"
}

// These show that the time beside them is a hold, though not all of them order one.
pub fn means_staying(word: Str) -> Bool { means_hold(word) or staying.has(word) }

// A temperature after one of these is where the kiln is to go.
pub fn means_arrival(word: Str) -> Bool {
  word is "to" | "at" | "reach" | "reaches" | "hits" | "peak" | "target" | "temp" | "temperature"
}

// These make up "the kiln's temperature", and its shorter forms.
pub fn means_kiln(word: Str) -> Bool { kiln_words.has(word) }

// These can stand between a number and the word that says what it's for.
pub fn is_filler(word: Str) -> Bool { filler.has(word) }

// These can stand on either side of the verb in an order.
pub fn joins_order(word: Str) -> Bool { joining.has(word) }

// A table's heading does without these.
pub fn is_sentence_word(word: Str) -> Bool { sentence_words.has(word) }

// What follows one of these is advice, as in "never go above 1300".
pub fn begins_advice(word: Str) -> Bool { is_negation(word) or cautioning.has(word) }
pub fn is_negation(word: Str) -> Bool { negating.has(word) }

pub fn means_switch(word: Str) -> Bool { switching.has(word) }
pub fn means_vent(word: Str) -> Bool { vents.has(word) }

pub fn is_command(word: Str) -> Bool {
  direction_of(word) is not none or means_full_speed(word) or means_hold(word) or going.has(word)
}

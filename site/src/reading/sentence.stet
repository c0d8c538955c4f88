// Questions about the shape of one sentence. `at` is always the position of one of its terms.
import ./directions { direction_of }
import ./heat { use_of_heat }
import ./quantities { Term, Unit }
import ./tokens { Span }
import ./vocabulary {
  is_command, is_filler, means_arrival, means_change, means_full_speed, means_hold, means_kiln,
  means_speed,
}

pub const largest_list_number = 60.0

// A number with no "per hour" is only taken for a rate if it's below this.
pub const rate_limit = 1000.0

// A bare number up to this could be a hold's minutes. A larger one is more likely a temperature.
pub const longest_bare_hold = 600.0

// "Down 50" is a change, but "down 1050" is a target.
pub const largest_change = 400.0

pub data Sentence { terms: [Term] }

// Gives "" beyond either end of the sentence.
pub fn Sentence.word(self, at: Int) -> Str {
  if 0 <= at < @terms.size { @terms[at].text } else { "" }
}

pub fn Sentence.unit(self, at: Int) -> Unit? {
  if 0 <= at < @terms.size { @terms[at].quantity?.unit } else { none }
}

// Gives the position of the term that starts where `span` does.
pub fn Sentence.position_of(self, span: Span) -> Int {
  @terms.partition_point(it => it.span.start < span.start)
}

pub fn Sentence.amount(self, at: Int) -> F64 {
  @terms[at].quantity?.amount else panic("the term is a quantity")
}

// Returns the last word before a term that isn't filler. In "lower the kiln 50", that's "lower".
pub fn Sentence.cue(self, at: Int) -> Str {
  verb = @look_back(at, word => is_filler(word) or means_kiln(word))
  has_object = @word(verb + 1) is "the" | "it" | "its" and direction_of(@word(verb)) is not none
  @word(if has_object { verb } else { @look_back(at, is_filler) })
}

// Gives the position of the last term before `at` that isn't a word to skip, or else -1.
pub fn Sentence.look_back(self, at: Int, skips: fn(Str) -> Bool) -> Int {
  @terms[..at].find_last_where(it => it.quantity is not none or not skips(it.text)) else -1
}

// These are "down 50", "by 50" and "lower temp slowly 50", but not the label "lower temp: 50".
pub fn Sentence.has_change_cue(self, at: Int) -> Bool {
  verb = @look_back(at, word => is_filler(word) or means_kiln(word) or means_speed(word))
  is_change = means_change(@word(verb)) or use_of_heat(self, verb) is some(:lowered)
  is_clipped = is_change and @word(at - 1) != ":"
  is_clipped or @cue(at) == "by" or direction_of(@cue(at)) is not none
}

// This finds the 50 of "drop 50 degrees to 1050" and of "drop to 1050, a fall of 50 degrees".
pub fn Sentence.is_beside_target(self, at: Int) -> Bool {
  leads_on = @leads_to_target(at) or (@word(at + 1) is "," | "(" and @leads_to_target(at + 1))
  (leads_on or @describes_step(at - 2)) and @has_change_cue(at)
}

// This finds the "fall" of "drop to 1050, a fall of 50 degrees", which is no move of its own.
pub fn Sentence.describes_step(self, at: Int) -> Bool {
  @is_temperature(at - 3)
    and @word(at - 2) is "," | "("
    and @word(at - 1) == "a"
    and @word(at + 1) == "of"
}

// This finds the 100 of "100 degrees below the peak", which counts from a temperature that isn't
// known.
pub fn Sentence.is_offset(self, at: Int) -> Bool {
  @word(at + 1) is "below" | "above" | "under"
    or (@word(at + 2) == "than" and @word(at + 1) != "rather")
}

// "A full load" and "keep the shelves flat" give no speed.
pub fn Sentence.says_full_speed(self, at: Int) -> Bool {
  match @word(at) {
    "full" => @word(at + 1) is "speed" | "power"
      or (@word(at - 1) is not "a" | "is" | "kiln" and @word(at + 1) is not "load" | "kiln")
    "flat" => @word(at + 1) == "out"
    word => means_full_speed(word)
  }
}

// As in "the rise" and "the kiln's heat", where the word is no verb.
pub fn Sentence.is_noun(self, at: Int) -> Bool { @word(at - 1) is "the" | "your" | "its" | "s" }

pub fn Sentence.follows_article(self, at: Int) -> Bool { @word(at - 1) is "the" | "a" }

pub fn Sentence.is_temperature(self, at: Int) -> Bool {
  @unit(at) is some(:bare | :degrees | :cone)
}

pub fn Sentence.has_target_cue(self, at: Int) -> Bool { means_arrival(@cue(at)) }

pub fn Sentence.leads_to_target(self, at: Int) -> Bool {
  to_at = if @word(at + 1) is "up" | "down" { at + 2 } else { at + 1 }
  @word(to_at) == "to" and @is_temperature(to_at + 1)
}

// "Crystals grow best at 1100°C" isn't an instruction, since it has no command, rate or time.
pub fn Sentence.is_instruction(self) -> Bool {
  if @word(0) == "to" or any at in 0..@terms.size { @is_temperature(at) and @leads_to_target(at) } {
    return true
  }

  @starts_cold(0)
    or @terms.any(it => is_command(it.text) or it.quantity?.unit is some(:per_hour | :minutes))
}

// "Hold there, for 3 hours" is one clause.
pub fn Sentence.ends_clause(self, at: Int) -> Bool {
  @word(at) is "and" | "then" or (@word(at) == "," and @word(at + 1) is not "for" | "about")
}

// Gives the start and the end of the terms around `at` that no punctuation, "and", "then" or other
// time parts from it. They stay within a table's cell.
pub fn Sentence.stretch(self, at: Int) -> (Int, Int) {
  var start = at, end = at + 1
  while start > 0 and not @ends_stretch(start - 1, at) { start -= 1 }
  while end < @terms.size and not @ends_stretch(end, at) { end += 1 }
  (start, end)
}

fn Sentence.ends_stretch(self, at: Int, from: Int) -> Bool {
  @word(at) is "." | "," | "(" | ")" | "and" | "then"
    or @unit(at) == :minutes
    or (@terms[from].place.is_ruled() and @terms[at].place != @terms[from].place)
}

pub fn Sentence.is_small_number(self, at: Int) -> Bool {
  @terms[at].quantity is some(it) and it.unit == :bare and it.amount <= largest_list_number
}

pub fn Sentence.is_list_number(self, at: Int) -> Bool {
  @is_small_number(at)
    and (@cue(at) is "" | "step" | "segment" | "seg" | "stage" or @word(at + 1) == ":")
}

// This finds the second of "1100°C or 2012°F", and any other that's still a term of its own. Of a
// cone and a temperature, it finds the cone.
pub fn Sentence.is_restatement(self, at: Int) -> Bool {
  if @unit(at) == :cone {
    return (@word(at + 1) is "(" | "=" and @is_temperature(at + 2)) or @names_same_heat(at)
  }

  if @word(at - 1) is not "(" | "per" | "or" | "=" { return false }
  match (@unit(at - 2), @unit(at)) {
    (some(:degrees), some(:degrees)) | (some(:per_hour), some(:per_hour)) => true
    (some(:degrees), some(:bare)) | (some(:bare), some(:degrees)) => @converts(at - 2, at)
    else => false
  }
}

// As in "cone 6 or 1200°C", but not "cone 6, 1200°C for 30 min", which may be two steps.
fn Sentence.names_same_heat(self, cone_at: Int) -> Bool {
  at = cone_at + 2
  if @word(at - 1) is not "or" | "per" | "," or @unit(at) != Unit.degrees { return false }
  (some(cone), some(other)) = (@terms[cone_at].quantity, @terms[at].quantity) else return false
  other.reaches(cone) and not (@word(at - 1) == "," and @word(at + 1) == "for")
}

// This finds the second of "1100°C or 1050°C", which stands where a restatement would.
pub fn Sentence.is_second_choice(self, at: Int) -> Bool {
  if not @is_restatement(at) or @unit(at) != Unit.degrees { return false }
  scales = [at - 2, at].filter_map(it => @terms[it].quantity?.scale)
  not (@converts(at - 2, at) or (scales.size == 2 and scales[0] != scales[1]))
}

// As in "1285°C (cone 10)".
pub fn Sentence.is_bracketed_cone(self, at: Int) -> Bool {
  @word(at - 1) == "(" and @is_temperature(at - 2)
}

pub fn Sentence.converts(self, at: Int, other_at: Int) -> Bool {
  (some(one), some(other)) = (@terms[at].quantity, @terms[other_at].quantity) else return false
  one.converts_to(other)
}

// This finds the 1100 of "1100 to 1000 over 4 hours".
pub fn Sentence.starts_ramp(self, at: Int) -> Bool {
  has_ends = @is_temperature(at) and @word(at + 1) is "to" | "-" and @is_temperature(at + 2)
  has_tempo =
    (@word(at + 3), @unit(at + 4)) is ("at", some(:per_hour)) | ("over" | "in", some(:minutes))
  is_numbering = has_ends
    and @word(at + 1) == "-"
    and @terms[at].span.end < @terms[at + 1].span.start
    and @is_list_number(at)
  has_ends and has_tempo and not is_numbering and @cue(at) != "to"
}

// This finds the zero of "0 to 600", "0-600" and "start at 0", but not of "hold 0 to 600".
pub fn Sentence.starts_cold(self, at: Int) -> Bool {
  if not @is_temperature(at) or @terms[at].quantity?.amount != 0.0 { return false }
  verb = @look_back(at, word => is_filler(word) or means_kiln(word) or word == "at")
  if @word(verb) is "start" | "starting" | "begin" | "beginning" { return true }
  has_end = @leads_to_target(at) or (@word(at + 1) == "-" and @is_temperature(at + 2))
  has_end and @cue(at) is not "to" | "at" | "for" | "by" | "rate" and not means_hold(@cue(at))
}

// These are "150 to 600", "to 600 at 150" and "rate: 150".
pub fn Sentence.is_unlabeled_rate(self, at: Int, amount: F64) -> Bool {
  cue = @cue(at)
  follows_target = cue == "at" and @is_temperature(at - 2) and @cue(at - 2) == "to"
  begins_ramp = @leads_to_target(at) and cue is "" | "," | ")" | "at" | "ramp" | "then"
  amount < rate_limit and (cue == "rate" or follows_target or begins_ramp)
}

pub fn Sentence.is_bare_hold(self, at: Int) -> Bool {
  if @unit(at) != :bare { return false }
  is_cued = means_hold(@cue(at)) or (@cue(at) == "for" and means_hold(@word(at - 2)))
  is_cued and @word(at + 1) != "for" and @unit(at + 1) != :minutes and not @is_hold_place(at)
}

// This finds the 1100 of "hold 1100, 2 hours" and "hold 1100 (about 2 hours)".
fn Sentence.is_hold_place(self, at: Int) -> Bool {
  if not @may_be_temperature(at) { return false }
  for next in at + 1..at + 4 {
    if @unit(next) is not none { return @unit(next) == :minutes }
    if @word(next) != "," and not is_filler(@word(next)) { break }
  }

  false
}

pub fn Sentence.may_be_temperature(self, at: Int) -> Bool { @amount(at) > longest_bare_hold }

// A unit of time that wasn't read with its number, as in "2 or so hours" and "10:00 min", shows
// that the number isn't what it seems.
pub fn Sentence.has_loose_unit(self, at: Int) -> Bool {
  if @word(at).has(':') {
    return @word(at + 1) == "minute" and not @word(at).starts_with("0")
  }

  if @unit(at) != :bare { return false }
  for later in at + 1..at + 4 {
    if @unit(later) is not none or @word(later) is "." | "," | "and" | "then" { break }
    if @word(later) == "hour" { return true }
  }

  false
}

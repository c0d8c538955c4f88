// Decides what each quantity is for, from the words around it in its sentence.
import ../rules/scales { Scale }
import ./quantities { Quantity, Tag, Term, Unit, clock_minutes }
import ./remarks { Reason }
import ./tokens { Span, flexible_tag, full_stop, protected_tag }
import ./vocabulary {
  Direction, begins_advice, direction_of, is_command, is_filler, means_full_speed, means_hold,
}

// Controllers take this rate to mean as fast as possible.
const full_speed_rate = 9999.0

// "Down 50" is a change, but "down 1050" is a target.
const largest_change = 400.0
const largest_list_number = 60.0

// These are "to 1100", "at 1100", "from 1100" and "down 50".
pub type Goal = to(F64) | at(F64) | from(F64) | change(F64)
pub type Tempo = full | per_hour(F64) | over(F64)

pub type Meaning = goal(Goal) | tempo(Tempo) | hold(F64) | move | slowly | pause | nothing

// "Cone 6" and "room temperature" are named, and their scale says nothing about the notes' own.
pub data Phrase {
  meaning: Meaning,
  scale: Scale?,
  is_named: Bool,
  reason: Reason?,
  span: Span,
  tag: Tag,
}

// A meaning, and anything that the potter should be told about it.
type Verdict = (Meaning, Reason?)

type Sentence { terms: [Term] }

pub fn phrases_in(terms: [Term]) -> List<Phrase> {
  var phrases = List<Phrase>(), start = 0
  for end in 1..=terms.size {
    if end == terms.size or terms[end - 1].text == full_stop {
      phrases.append(Sentence { terms: terms[start..end] }.phrases())
      start = end
    }
  }

  phrases
}

fn Sentence.phrases(self) -> List<Phrase> {
  (columns, is_instruction) = (@table_columns(), @is_instruction())
  var phrases = List<Phrase>(), is_advice = false
  for at, term in @terms {
    if begins_advice(term.text) { is_advice = true }
    if term.text is "," | ")" | "then" and @word(0) is not "if" | "unless" { is_advice = false }
    (meaning, reason): Verdict = match term.quantity {
      none => if is_advice { (:pause, none) } else { @read_word(at) }
      some(_) if is_advice => (:nothing, :unread)
      some(quantity) if columns.find(at) is some(column) => read_cell(column, term, quantity)
      some(quantity) => @read_quantity(at, quantity, is_instruction)
    }

    as_range: Reason? = if term.quantity?.is_range == true { :range } else { none }
    scale = term.quantity?.scale
    phrases.push(Phrase {
      meaning,
      scale,
      is_named: term.text is "cone" | "room",
      reason: if reason is none { as_range } else { reason },
      span: term.span,
      tag: term.tag,
    })
  }

  phrases
}

// If the sentence is a table's row, such as "3  150  1100  0:30", this gives the positions of its
// rate, its temperature and its hold.
fn Sentence.table_columns(self) -> List<Int> {
  var cells = List<Int>()
  for at, term in @terms {
    if term.quantity is not none or means_full_speed(term.text) {
      cells.push(at)
    } else if term.text is not "," | "." | ")" | ":" | "-" | "per" {
      return []
    }
  }

  if cells.size == 4 and @is_list_number(cells[0]) { _ = cells.remove(0) }
  [rate, target, hold] = cells else return []
  is_row = @unit(rate) is none | some(:bare | :per_hour)
    and @is_temperature(target)
    and @unit(hold) is some(:bare | :minutes)
  if is_row { cells } else { [] }
}

fn read_cell(column: Int, term: Term, quantity: Quantity) -> Verdict {
  match column {
    0 => (rate_of(quantity.amount), none)
    1 => (:goal(:to(quantity.amount)), if quantity.unit == :cone { :cone } else { none })
    else => hold_of(term, quantity)
  }
}

fn rate_of(amount: F64) -> Meaning {
  :tempo(if amount == full_speed_rate { :full } else { :per_hour(amount) })
}

fn hold_of(term: Term, quantity: Quantity) -> Verdict {
  if quantity.unit == :minutes or quantity.amount == 0.0 { return (:hold(quantity.amount), none) }
  if clock_minutes(term.text, '.') is some(minutes) { return (:hold(minutes), :hours_and_minutes) }
  (:hold(quantity.amount), :minutes)
}

fn Sentence.read_word(self, at: Int) -> Verdict {
  word = @word(at)
  if word is "," | "." | "and" | "then" { return (:pause, none) }
  if word is "slow" | "slowly" | "gently" | "gradually" { return (:slowly, none) }
  if word is "repeat" | "twice" { return (:nothing, :repeat) }
  if word == protected_tag or word == flexible_tag { return (:nothing, :unread) }
  if means_full_speed(word) { return (:tempo(:full), none) }
  if direction_of(word) is not none { return (:move, none) }

  wants_hold = word is "hold" | "soak" and @cue(at) is not "no" | "without"
  (:nothing, if wants_hold and not @gives_hold_time(at) { :no_hold_time } else { none })
}

// A table's heading, which has the word "rate" or "ramp" and no numbers, needs no time.
fn Sentence.gives_hold_time(self, at: Int) -> Bool {
  is_heading =
    @terms.any(it => it.text is "rate" | "ramp") and @terms.all(it => it.quantity is none)
  is_heading or any i in 0..@terms.size { @unit(i) == :minutes or (i > at and @is_bare_hold(i)) }
}

fn Sentence.read_quantity(self, at: Int, quantity: Quantity, is_instruction: Bool) -> Verdict {
  amount = quantity.amount
  if @is_restatement(at) { return (:nothing, :description) }
  match quantity.unit {
    :per_hour => (rate_of(amount), none)
    :minutes => @read_time(at, amount)
    :cone if @has_target_cue(at) => (:goal(:to(amount)), :cone)
    :cone => (:nothing, :description)
    :bare if amount == full_speed_rate => (rate_of(amount), none)
    :bare | :degrees if @starts_ramp(at) => (:goal(:from(amount)), none)
    :bare | :degrees if @starts_ramp(at - 2) => (:goal(:to(amount)), none)
    :bare | :degrees if @is_unlabeled_rate(at, amount) => (rate_of(amount), :per_hour)
    :bare if @is_list_number(at) => (:pause, none)
    :bare if @is_bare_hold(at) => hold_of(@terms[at], quantity)
    :bare | :degrees if is_instruction and @goal_at(at, amount) is some(goal) => (:goal(goal), none)
    // This may have been a temperature, so a hold after it mustn't go to the step before.
    :bare | :degrees if is_instruction and amount > largest_change => (:move, :unread)
    :bare | :degrees => (:nothing, :unread)
  }
}

fn Sentence.read_time(self, at: Int, minutes: F64) -> Verdict {
  has_temperature = any i in 0..@terms.size { @is_temperature(i) }
  says_hold = @terms.any(it => means_hold(it.text))
  if not has_temperature and not says_hold { return (:nothing, :unread) }
  is_ramp = @cue(at) is "over" | "in" | "within" | "take" | "takes" | "taking"
  is_held = any i in at - 2..at { means_hold(@word(i)) }
  (
    if is_ramp or (@leads_to_target(at) and not is_held) {
      :tempo(:over(minutes))
    } else {
      :hold(minutes)
    },
    none,
  )
}

fn Sentence.goal_at(self, at: Int, degrees: F64) -> Goal? {
  cue = @cue(at)
  is_compared = @word(at + 1) is "cooler" | "lower" | "hotter" | "higher"
  if degrees <= largest_change and (is_compared or cue == "by" or direction_of(cue) is not none) {
    words = @terms[..if is_compared { at + 2 } else { at }]
    direction = try words.filter_map(it => direction_of(it.text)).last()
    return :change(if direction == :up { degrees } else { -degrees })
  }

  if cue == "from" { return :from(degrees) }
  if cue == "at" or means_hold(cue) { return :at(degrees) }
  next = if is_filler(@word(at + 1)) { at + 2 } else { at + 1 }
  is_timed = @word(next) == "for" or means_hold(@word(next)) or @unit(next) == :minutes
  is_target = @has_target_cue(at) or is_timed or @unit(at) == :degrees
  if is_target and cue != "by" { :to(degrees) } else { none }
}

// "Crystals grow best at 1100°C" isn't an instruction, since it has no command, rate or time.
fn Sentence.is_instruction(self) -> Bool {
  if @word(0) == "to" or any at in 0..@terms.size { @is_temperature(at) and @leads_to_target(at) } {
    return true
  }

  @terms.any(it => is_command(it.text) or it.quantity?.unit is some(:per_hour | :minutes))
}

// This finds the second of "1100°C (2012°F)". Of a cone and a temperature, it finds the cone.
fn Sentence.is_restatement(self, at: Int) -> Bool {
  if @unit(at) == :cone {
    return @word(at + 1) is "(" | "=" and @is_temperature(at + 2)
  }

  if @word(at - 1) is not "(" | "per" | "or" | "=" or @unit(at - 2) != @unit(at) { return false }
  @unit(at) is some(:degrees | :per_hour)
}

// This finds the 1100 of "1100 to 1000 over 4 hours".
fn Sentence.starts_ramp(self, at: Int) -> Bool {
  has_ends = @is_temperature(at) and @word(at + 1) is "to" | "-" and @is_temperature(at + 2)
  has_tempo =
    (@word(at + 3), @unit(at + 4)) is ("at", some(:per_hour)) | ("over" | "in", some(:minutes))
  is_numbering = has_ends
    and @word(at + 1) == "-"
    and @terms[at].span.end < @terms[at + 1].span.start
    and @is_list_number(at)
  has_ends and has_tempo and not is_numbering and @cue(at) != "to"
}

// These are "150 to 600", "to 600 at 150" and "rate: 150".
fn Sentence.is_unlabeled_rate(self, at: Int, amount: F64) -> Bool {
  cue = @cue(at)
  follows_target = cue == "at" and @is_temperature(at - 2) and @cue(at - 2) == "to"
  begins_ramp = @leads_to_target(at) and cue is "" | "," | ")" | "at" | "ramp" | "then"
  amount < 1000.0 and (cue == "rate" or follows_target or begins_ramp)
}

fn Sentence.is_list_number(self, at: Int) -> Bool {
  quantity = @terms[at].quantity else return false
  is_small = quantity.unit == :bare and quantity.amount <= largest_list_number
  is_small and (@cue(at) is "" | "step" | "segment" | "seg" | "stage" or @word(at + 1) == ":")
}

fn Sentence.is_bare_hold(self, at: Int) -> Bool {
  is_cued = means_hold(@cue(at)) or (@cue(at) == "for" and means_hold(@word(at - 2)))
  @unit(at) == :bare and is_cued and @word(at + 1) != "for" and @unit(at + 1) != :minutes
}

fn Sentence.has_target_cue(self, at: Int) -> Bool {
  @cue(at) is "to" | "at" | "reach" | "reaches" | "hits" | "peak" | "target" | "temp"
    | "temperature"
}

fn Sentence.leads_to_target(self, at: Int) -> Bool {
  to_at = if @word(at + 1) is "up" | "down" { at + 2 } else { at + 1 }
  @word(to_at) == "to" and @is_temperature(to_at + 1)
}

fn Sentence.is_temperature(self, at: Int) -> Bool { @unit(at) is some(:bare | :degrees | :cone) }

// Returns the last word before a term that isn't filler.
fn Sentence.cue(self, at: Int) -> Str {
  @word(
    @terms[..at].find_last_where(it => not is_filler(it.text) or it.quantity is not none) else -1
  )
}

// Gives "" beyond either end of the sentence.
fn Sentence.word(self, at: Int) -> Str {
  if 0 <= at < @terms.size { @terms[at].text } else { "" }
}

fn Sentence.unit(self, at: Int) -> Unit? {
  if 0 <= at < @terms.size { @terms[at].quantity?.unit } else { none }
}

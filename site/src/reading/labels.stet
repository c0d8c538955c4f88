// What a label in a table's heading means: what its column is for, and what units that's in.
import ../rules/scales { Scale }
import ./quantities { Term, scale_named }
import ./sentence { Sentence }
import ./vocabulary { means_hold, means_staying }

// The first three are in the order of a step. A restatement repeats a column in the other scale.
// `start` is "From", and `number` is the row's. No step may take a number from those, or from an
// `unused` column. The heading says nothing of an `other` one.
pub type Part = rate | temperature | hold | restatement | start | number | unused | other

pub const step_parts: List<Part> = [:rate, :temperature, :hold]

// "Hold (h:mm)" is a clock, and "Hold (mm:ss)" is in seconds.
pub type TimeUnit = hours | minutes | clock | seconds

// These are "Rate (°C/hr)", "Rate (°C/min)" and "Ramp (hours)".
pub type RampUnit = per_hour | per_minute | time

pub data Column {
  part: Part,
  cell: Int = 0,
  scale: Scale? = none,
  time_unit: TimeUnit? = none,
  ramp_unit: RampUnit = :per_hour,
}

// A label `is_cell` if its heading is read cell by cell. Its ends are then certain, so more words
// can be trusted.
pub data Label { terms: [Term], is_cell: Bool = false }

// Gives what the label says by itself. The labels beside it may still change that.
pub fn Label.part(self) -> Part {
  // A heading that isn't read cell by cell has only a step's columns.
  if not @is_cell {
    return if @has(it => it is "from" | "start" | "total") { :other } else { @step_part() }
  }

  if @has(it => it is "from" | "start" | "starting" | "initial") {
    return if @says_time() or @has(it => it == "rate") { :unused } else { :start }
  }

  if @has(it => it == "total") { return :unused }

  // "Seg" numbers the rows, and "Seg (min)" gives nothing that a step can use.
  (words, part) = (@words(), @step_part())
  if words.first() is some(first) and (is_numbering(first) or first is "no" | "number") {
    if part == :other { return :number }
    if words.size == 1 { return :unused }
  }

  // As in "Time at temp" and "Pause".
  if words.has("at") and @says_time() and not @has_period() and not words.has("ramp") {
    return :hold
  }

  if part != :temperature and @has(means_staying) { return :hold }

  // "Up to" is a temperature, but "What to do" isn't.
  if not words.has("to") or words.last() == "to" { return part }
  others = @terms.filter(it => it.text != "to")
  if (Label { terms: others, is_cell: true }).step_part() == :other { :other } else { part }
}

// Gives the part of a step that the words point to. The first rule that fits decides.
fn Label.step_part(self) -> Part {
  says_target = @has(it => it == "to" or names_temperature(it))
  says_degrees = says_target or @says_degrees()

  // "Soak temp" is a temperature, but "Soak time at temp" is a hold.
  if @says_hold() {
    return if says_degrees and not (@says_time() or @says_seconds()) { :temperature } else { :hold }
  }

  if @says_rate() or @has_period() { return :rate }

  // "Ramp time" and "Time to temp" are the ramp's.
  says_ramp = @has(it => it == "ramp")
  if @says_time() {
    return if says_ramp or says_degrees { :rate } else { :hold }
  }

  // "Ramp (°C)" is a rate, but "Ramp to" is a temperature.
  if says_ramp and not says_target { return :rate }
  if says_degrees { :temperature } else if @says_seconds() { :hold } else { :other }
}

// Gives the part that a vaguer first word hints at. It only counts if no other label has that part.
pub fn Label.stand_in(self) -> Part {
  part_hinted_by(@terms.first_where(it => not is_unit(it.text))?.text else "")
}

table part_hinted_by(word: Str) -> Part {
  "ra" or "heating" or "climb" or "slope" or "gradient" or "pace" => :rate
  "end" or "final" or "peak" or "goal" or "top" or "set" or "cone" => :temperature
  "hld" or "for" => :hold
  else           => :other
}

// What a column of times says that they're of. "Elapsed time" is of `something_else`, and a plain
// "Time" or "Duration" leaves it to the other columns.
pub type Timing = hold | plain_time | plain_duration | something_else

pub fn Label.timing(self) -> Timing {
  if @stand_in() == :hold or @has(it => it == "at" or means_staying(it)) { return :hold }
  if @has(it => not (is_unit(it) or @names_time(it) or is_numbering(it))) { return :something_else }
  if @has(it => it == "duration") { :plain_duration } else { :plain_time }
}

// Among several columns of temperatures, this finds the one to go to.
pub fn Label.is_plain_target(self) -> Bool { @has(it => it is "to" | "target" | "end" | "final") }

pub fn Label.column(self) -> Column {
  // This misses the seconds of "Time at temp (s)", which README.md gives as a known limit.
  time_unit = if @says_seconds() and @step_part() == :hold { @hold_unit() } else { @time_unit() }
  ramp_unit: RampUnit = if @has_period() {
    if time_unit == TimeUnit.minutes { :per_minute } else { :per_hour }
  } else if @says_time() and not (@says_rate() or @says_degrees()) {
    :time
  } else {
    :per_hour
  }

  Column { part: @part(), cell: @terms[0].place.cell, scale: @scale(), time_unit, ramp_unit }
}

pub fn is_numbering(word: Str) -> Bool { word is "seg" | "segment" | "step" | "stage" }

pub fn names_temperature(word: Str) -> Bool {
  word is "temp" | "temperature" | "target" | "setpoint"
}

fn Label.names_time(self, word: Str) -> Bool { word == "time" or (@is_cell and word == "duration") }

pub fn is_unit(word: Str) -> Bool {
  scale_named(word) is not none
    or word is "deg" | "per" | "an" | "dph" | "in" | "(" | ")" | ":" | "-" | "." | ","
    or word is "hour" | "hh" | "minute" | "mm" | "s" | "ss" | "sec" | "secs" | "seconds"
}

// These leave out the units.
fn Label.words(self) -> List<Text> { @terms.map(it => it.text).filter(it => not is_unit(it)) }

fn Label.has(self, is_wanted: fn(Str) -> Bool) -> Bool { @terms.any(it => is_wanted(it.text)) }
pub fn Label.says_hold(self) -> Bool { @has(means_hold) }
fn Label.says_rate(self) -> Bool { @has(it => it is "rate" | "speed") }
fn Label.says_degrees(self) -> Bool { @has(it => it == "deg" or scale_named(it) is not none) }
fn Label.says_time(self) -> Bool { @has(it => @names_time(it)) or @time_unit() is not none }

fn Label.has_period(self) -> Bool {
  any at in 0..@terms.size { @ends_period(at) }
}

// Finds the end of "per hour", "an hour" or "per minute", but not of "hr/min".
pub fn Label.ends_period(self, at: Int) -> Bool {
  label = Sentence { terms: @terms }
  if label.word(at - 1) != "per" { return label.word(at) is "an" | "dph" }
  label.word(at) is "hour" | "minute" | "an" | "dph" and label.word(at - 2) != "hour"
}

pub fn Label.scale(self) -> Scale? { @terms.filter_map(it => scale_named(it.text)).first() }

// The 1:30 under "Hold (h:mm:ss)" is still on a clock.
pub fn Label.hold_unit(self) -> TimeUnit? {
  unit = @time_unit()
  if unit is none | some(:minutes) and @says_seconds() { :seconds } else { unit }
}

fn Label.time_unit(self) -> TimeUnit? {
  match (@has(it => it is "hour" | "hh"), @has(it => it is "minute" | "mm")) {
    (true, true) => :clock
    (true, false) => :hours
    (false, true) => :minutes
    (false, false) => none
  }
}

pub fn Label.says_seconds(self) -> Bool {
  any at in 0..@terms.size { @names_seconds(at) }
}

// "Second hold", "kiln's" and "minute(s)" don't name them.
pub fn Label.names_seconds(self, at: Int) -> Bool {
  label = Sentence { terms: @terms }
  match label.word(at) {
    "sec" | "secs" | "seconds" | "ss" => true
    "second" => label.word(at + 1) is "" | "." | ")"
    "s" if label.word(at - 1) == "(" and at >= 2 => {
      is_plural = @terms[at - 2].span.end == @terms[at - 1].span.start
      not is_plural or means_hold(label.word(at - 2)) or @names_time(label.word(at - 2))
    }
    "s" => label.word(at - 1) is not "'" | "’"
    else => false
  }
}

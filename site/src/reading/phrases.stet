// Decides what each quantity is for, from the words around it in its sentence.
import ../rules/scales { Scale }
import ./asides { Aside, with_asides_found }
import ./drops { direction_of_change }
import ./estimates { Estimate, estimates_by_goal }
import ./handling { cools_to_target, opens_vents }
import ./headings { Heading, has_number, heading_in, no_heading }
import ./holds { Course, Passage }
import ./labels { Column, TimeUnit }
import ./mentions { counts_something_else, is_limit, is_outcome, is_top_of_range }
import ./placing { with_holds_placed }
import ./quantities { Quantity, Tag, Term, Unit, clock_minutes, decimal_places, scale_named }
import ./remarks { Reason, Severity }
import ./restatements { Restatement }
import ./sentence { Sentence, largest_change }
import ./speeds { Reach, reaches_in }
import ./statements { hold_unit_stated, own_scale, scale_stated }
import ./survey { Survey }
import ./tables { columns_by_cell, columns_by_order, follows_heading, is_in_cells }
import ./times { has_uncounted_number, is_held, is_moment, is_ramp_time, leads_into_move }
import ./tokens { Span, flexible_tag, full_stop, protected_tag }
import ./totals { sums_in, with_held_totals_plain }
import ./vocabulary {
  Direction, begins_advice, direction_of, is_filler, is_other_time_unit, means_hold, means_slowly,
}

// Controllers take this rate to mean as fast as possible.
const full_speed_rate = 9999.0

// These are "to 1100", "at 1100", "from 1100" and "down 50".
pub type Goal = to(F64) | at(F64) | from(F64) | change(F64)
pub type Tempo = full | per_hour(F64) | over(F64)

// A `cone` is one that's only mentioned, in °F. A `lost_hold` is left out, but still ends its step.
pub type Meaning =
  | goal(Goal)
  | tempo(Tempo)
  | hold(F64)
  | lost_hold
  | cone(F64)
  | scale
  | move
  | slowly
  | pause
  | nothing

// "Cone 6" and "room temperature" are named, and their scale says nothing about the notes' own. A
// goal may have an `estimate` of the time that it takes to get there, and the `direction` that its
// verb gives. A hold `is_implied` if no word or table says that it is one, and so is a change that
// doesn't say "by", or a target that doesn't say "to". A phrase `has_rates_scale` if its scale is
// written on a rate, or on the heading of the rates beside it.
pub data Phrase {
  meaning: Meaning,
  scale: Scale?,
  is_named: Bool,
  reason: Reason?,
  span: Span,
  tag: Tag,
  estimate: Estimate? = none,
  is_implied: Bool = false,
  has_rates_scale: Bool = false,
  reach: Reach = :either,
  direction: Direction? = none,
}

// A meaning, and anything that the potter should be told about it.
pub type Verdict = (Meaning, Reason?)

// What the notes have said so far about how to read their numbers.
type Legend {
  heading: Heading = no_heading,
  scale: Scale? = none,
  hold_unit: TimeUnit? = none,
  list_number: F64 = 0.0,
  course: Course = Course(),
}

// The phrases are in the notes' order, except that a row's are in the order of a step, a hold is
// with its step, an aside's follow their sentence, and restatements and stray tags come last.
pub fn phrases_in(written: [Term]) -> List<Phrase> {
  terms = with_asides_found(with_held_totals_plain(written))
  var phrases = read_lines(terms)
  in_order = phrases.sorted_by(it => it.span.start)
  notes = Passage { sentence: Sentence { terms }, phrases: in_order }
  (estimates, reaches, sums) = (estimates_by_goal(notes), reaches_in(notes), sums_in(notes))
  for edit phrase in phrases {
    phrase.estimate = estimates.get(phrase.span.start)
    if reaches.get(phrase.span.start) is some(reach) { phrase.reach = reach }
    if sums.has(phrase.span.start) { phrase.reason = :may_be_sum }
    is_trusted =
      phrase.meaning is :hold(_) | :tempo(:over(_)) and phrase.reason?.severity != Severity.doubt
    if is_trusted
        and has_uncounted_number(notes.sentence, notes.sentence.position_of(phrase.span)) {
      phrase.reason = :uncounted
    }
  }

  for at, term in terms {
    phrases.append(term.restatements.map(it => read_restatement(it, in_order[at])))
    if has_stray_tag(term, in_order[at]) {
      phrases.push(left_out(term.tag.span, :stray_tag, term.tag))
    }
  }

  phrases
}

// A restatement is judged as whatever its `original` turned out to be.
fn read_restatement(restatement: Restatement, original: Phrase) -> Phrase {
  reason = match original.meaning {
    :tempo(:per_hour(_) | :full) => restatement.remark_as_rate()
    :goal(_) => restatement.remark_as_temperature()
    else => Reason.unread
  }

  left_out(restatement.span, reason, original.tag)
}

// As in "hold 1 hour at 600 [protected]".
fn has_stray_tag(term: Term, phrase: Phrase) -> Bool {
  is_tagged = term.quantity is not none and term.tag.is_protected is not none
  is_tagged and phrase.meaning is not :hold(_) | :lost_hold
}

fn left_out(span: Span, reason: Reason, tag: Tag) -> Phrase {
  Phrase { meaning: :nothing, scale: none, is_named: false, reason, span, tag }
}

// Gives one phrase for each term.
fn read_lines(terms: [Term]) -> List<Phrase> {
  var phrases = List<Phrase>(), legend = Legend {}, above = no_heading, start = 0, end = 0
  for line in terms.chunks_by(it => it.place.line) {
    labels = line.filter(it => it.aside is none)
    heading = if labels.is_empty() { none } else { heading_in(labels, above) }
    columns = if heading is none { columns_in(line, legend.heading) } else { none }
    if heading is not none or columns is not none {
      phrases.append(legend.read_prose(terms[start..end]))
      start = end + line.size
    }

    if heading is some(found) {
      legend.heading = found
      phrases.append(legend.read_heading(line))
    } else if columns is some(found) {
      phrases.append(legend.read_row(Sentence { terms: line }, found))
    }

    // A heading's units may come after its underline.
    is_underline = above.has_cells() and line.all(it => it.text is "-" | "=" | "+" | ":" | ".")
    if not is_underline { above = heading else no_heading }
    end += line.size
  }

  phrases + legend.read_prose(terms[start..])
}

// A line of cells that doesn't fit its heading is read as any other line is. But if that would use
// a number as the heading rules out, the whole line is left out.
fn columns_in(line: [Term], heading: Heading) -> List<Column>? {
  if columns_by_cell(line, heading) is some(found) { return found }
  if not is_in_cells(line, heading) { return none }
  var trial = Legend { heading }
  if follows_heading(line, trial.read_prose(line), heading) { return none }
  List.filled(line.size, Column { part: :unused })
}

fn Legend.read_prose(edit self, terms: [Term]) -> List<Phrase> {
  var phrases = List<Phrase>(), start = 0
  for end in 1..=terms.size {
    if end < terms.size and not starts_sentence(Sentence { terms }, end) { continue }
    sentence = Sentence { terms: terms[start..end] }
    start = end
    if columns_by_order(sentence, @heading) is some(columns) {
      phrases.append(@read_row(sentence, columns))
    } else {
      rest = sentence.terms.filter(it => it.aside is none)
      asides = sentence.terms.filter(it => it.aside is not none)
      phrases.append(@read_sentence(Sentence { terms: rest }, has_aside: not asides.is_empty()))
      phrases.append(asides.map(it => phrase_of(it, read_aside(it), it.quantity?.scale)))
    }
  }

  phrases
}

// The rate in "to 600 about 4 hours 150/h to 1280" mustn't close up with the step before.
fn starts_sentence(prose: Sentence, at: Int) -> Bool {
  follows_aside = prose.terms[at - 1].aside is not none and prose.terms[at].aside is none
  is_rate = prose.unit(at) == :per_hour or (prose.unit(at) == :bare and prose.leads_to_target(at))
  prose.word(at - 1) == full_stop or (follows_aside and is_rate)
}

fn read_aside(term: Term) -> Verdict {
  reason: Reason? = match term.aside {
    some(:estimate(_)) => :estimate
    some(:choice) => :other_choice
    else => if term.quantity is none { none } else { :aside }
  }

  (:pause, reason)
}

// An aside's time makes an instruction of "1100C (about 3 hours)", as any other time would.
fn Legend.read_sentence(edit self, sentence: Sentence, has_aside: Bool = false) -> List<Phrase> {
  if hold_unit_stated(sentence) is some(unit) { @hold_unit = unit }
  survey = Survey(sentence)
  var phrases = List<Phrase>(), is_instruction = has_aside or sentence.is_instruction()
  var is_advice = false, is_venting = false
  for at, term in sentence.terms {
    if begins_advice(term.text) {
      is_venting = not is_advice and opens_vents(sentence, survey.vent_fences, at)
      is_advice = true
    }

    // "Open the vents" is advice until it goes on "to cool to 1100".
    if is_venting and cools_to_target(sentence, survey, at) {
      is_advice = false
      is_instruction = true
    }

    if term.text is "," | ")" | "then" and sentence.word(0) is not "if" | "unless" {
      is_advice = false
    }

    stated = scale_stated(sentence, at, survey.has_both_scales)
    if stated is not none { @scale = stated }
    verdict: Verdict = match term.quantity {
      none if stated is not none =>
        (:scale, if survey.has_both_scales { :both_scales } else { none })
      none => if is_advice { (:pause, none) } else { read_word(sentence, survey, at) }
      some(_) if is_advice => (:nothing, :unread)
      some(quantity) => @read_quantity(sentence, survey, at, quantity, is_instruction)
    }

    phrase = phrase_of(term, verdict, if stated is none { own_scale(sentence, at) } else { stated })
    phrases.push(Phrase {
      ..phrase,
      is_implied: is_implied(sentence, at, phrase.meaning),
      direction: if phrase.meaning is :goal(:to(_)) {
        survey.direction_to(sentence, at)
      } else {
        none
      },
    })
  }

  for (at, (meaning, reason)) in @course.follow(Passage { sentence, phrases }, survey) {
    phrases[at].meaning = meaning
    phrases[at].reason = reason
  }

  with_holds_placed(Passage { sentence, phrases })
}

fn is_implied(sentence: Sentence, at: Int, meaning: Meaning) -> Bool {
  match meaning {
    :hold(_) if sentence.unit(at) == :minutes => {
      place = sentence.terms[at].place
      is_second = sentence.unit(at - 2) == :minutes and sentence.terms[at - 2].place == place
      (is_second or not place.is_ruled()) and not is_held(sentence, at)
    }
    :goal(:change(_)) => sentence.cue(at) != "by"
    :goal(:to(_)) => not sentence.has_target_cue(at) and not sentence.starts_ramp(at - 2)
    else => false
  }
}

fn phrase_of(term: Term, verdict: Verdict, scale: Scale? = none) -> Phrase {
  (meaning, reason) = verdict
  is_tag = term.text == protected_tag or term.text == flexible_tag
  as_range: Reason? = if term.quantity?.is_range == true { :range } else { none }
  Phrase {
    meaning,
    scale,
    is_named: term.text is "cone" | "room",
    has_rates_scale: term.quantity?.unit == Unit.per_hour or meaning is :tempo(_),
    reason: if is_tag { :stray_tag } else if reason is none { as_range } else { reason },
    span: term.span,
    tag: term.tag,
  }
}

// The scale of a table's temperatures counts as stated, for any prose around it.
fn Legend.read_heading(self, line: [Term]) -> List<Phrase> {
  scale = @heading.scale_of(:temperature, @scale)
  line.map(term => match (scale, scale_named(term.text)) {
    (some(_), some(_)) => Phrase {
      ..phrase_of(term, (:scale, none), scale),
      has_rates_scale: @heading.lends_rates_scale(@scale),
    }
    else => phrase_of(term, (:pause, if has_number([term]) { :unread } else { none }))
  })
}

fn Legend.read_row(edit self, row: Sentence, columns: [Column]) -> List<Phrase> {
  var phrases = List<Phrase>()
  for at, term in row.terms {
    own = term.quantity?.scale
    scale = if own is none { @heading.scale_of(columns[at].part, @scale) } else { own }
    phrase = phrase_of(term, @read_cell(row, at, columns[at]), scale)
    is_lent = own is none and @heading.lends_rates_scale(@scale)
    phrases.push(Phrase {
      ..phrase,
      reach: :ahead,
      has_rates_scale: phrase.has_rates_scale or is_lent,
    })
  }

  // A row's hold has its temperature beside it, so it's never left out.
  _ = @course.follow(Passage { sentence: row, phrases }, Survey(row))
  columns.sorted_indexes((a, b) => Int(a.part) < Int(b.part)).map(at => phrases[at])
}

fn Legend.read_cell(edit self, row: Sentence, at: Int, column: Column) -> Verdict {
  term = row.terms[at]
  if term.aside is not none and column.part == :other { return read_aside(term) }
  quantity = term.quantity else {
    if column.part == :rate { return (:tempo(:full), none) }
    return (:pause, if term.text is "repeat" | "twice" { :repeat } else { none })
  }

  is_by_heading = quantity.unit != :per_hour and quantity.amount != full_speed_rate
  match column.part {
    :rate if is_by_heading and column.ramp_unit == :time => {
      (minutes, reason) = minutes_of(term, quantity, column.time_unit)
      (:tempo(:over(minutes)), reason)
    }
    :rate if is_by_heading and column.ramp_unit == :per_minute =>
      (rate_of(quantity.amount * 60.0), none)
    :rate => hourly_rate_of(term, quantity.amount)
    :temperature => (:goal(:to(quantity.amount)), if quantity.unit == :cone { :cone } else { none })
    :hold =>
      hold_of(term, quantity, if column.time_unit is none { @hold_unit } else { column.time_unit })
    :restatement => (:nothing, :description)
    :start if @course.sets_out_from(quantity, @heading.scale_of(:temperature, @scale)) =>
      (:nothing, :description)
    :start => (:nothing, :other_start)
    :unused => (:nothing, :unsettled)
    :number | :other if row.is_list_number(at) => @read_list_number(quantity.amount)
    :number | :other => (:nothing, :unread)
  }
}

// A number that's out of sequence may be a temperature, as in "50 for 3 hours".
fn Legend.read_list_number(edit self, number: F64) -> Verdict {
  is_in_sequence = number == replace(edit @list_number, number) + 1.0
  is_numbering = number == number.floor() and (is_in_sequence or number < F64(Scale.celsius.room))
  (:pause, if is_numbering { none } else { :unread })
}

fn rate_of(amount: F64) -> Meaning {
  :tempo(if amount == full_speed_rate { :full } else { :per_hour(amount) })
}

fn hourly_rate_of(term: Term, amount: F64, guess: Reason? = none) -> Verdict {
  (rate_of(amount), if term.may_be_numbered { :may_be_numbered } else { guess })
}

fn hold_of(term: Term, quantity: Quantity, unit: TimeUnit?) -> Verdict {
  if unit == TimeUnit.seconds and quantity.amount != 0.0 and not has_time_unit(term) {
    return (:lost_hold, :other_unit)
  }

  if has_part_of_hour(term, quantity) and unit is none | some(:clock) {
    return (:hold(quantity.amount * 60.0), :decimal_hours)
  }

  (minutes, reason) = minutes_of(term, quantity, unit)
  (:hold(minutes), reason)
}

// These are 1.5, 1½ and 1-1.5, but 1.30 is on a controller's clock.
fn has_part_of_hour(term: Term, quantity: Quantity) -> Bool {
  if quantity.unit != :bare or quantity.amount == 0.0 { return false }
  match decimal_places(term.text) {
    0 => quantity.ends_in_fraction or quantity.amount != quantity.amount.floor()
    places => places == 1
  }
}

// "10:00" has none, but "10:00 h" does.
fn has_time_unit(term: Term) -> Bool {
  is_just_clock = term.text.has(':') and term.span.end - term.span.start == term.text.size
  term.quantity?.unit == Unit.minutes and not is_just_clock
}

// `unit` is the one that the notes have given for a bare number.
fn minutes_of(term: Term, quantity: Quantity, unit: TimeUnit?) -> (F64, Reason?) {
  amount = quantity.amount
  if quantity.unit == :minutes or amount == 0.0 or unit == TimeUnit.minutes {
    return (amount, none)
  }

  if unit == TimeUnit.hours { return (amount * 60.0, none) }
  if clock_minutes(term.text, '.') is some(minutes) { return (minutes, :hours_and_minutes) }
  (amount, :minutes)
}

fn read_word(sentence: Sentence, survey: Survey, at: Int) -> Verdict {
  word = sentence.word(at)
  if word is "," | "." | "and" | "then" { return (:pause, none) }
  if means_slowly(word) { return (:slowly, none) }
  if word is "repeat" | "twice" { return (:nothing, :repeat) }
  if sentence.says_full_speed(at) { return (:tempo(:full), none) }
  if sentence.describes_step(at) or sentence.word(at + 1) == "than" { return (:nothing, none) }
  goes_back = word == "return" or (word == "back" and sentence.word(at + 1) == "to")
  if goes_back or direction_of(word) is not none { return (:move, none) }

  // The time in "1100C for a few hours" has no number. "Hold" has a remark of its own for that.
  if word is "hour" | "minute" and survey.has_use_for_time and at >= survey.timed_until {
    is_remarked = sentence.word(survey.holding.last_before(at)) is "hold" | "soak"
    return (:nothing, if is_remarked { none } else { :unclear_length })
  }

  wants_hold = word is "hold" | "soak" and sentence.cue(at) is not "no" | "without"
  lacks_time = wants_hold and at >= survey.timed_until
  (:nothing, if lacks_time { :no_hold_time } else { none })
}

fn Legend.read_quantity(
  edit self,
  sentence: Sentence,
  survey: Survey,
  at: Int,
  quantity: Quantity,
  is_instruction: Bool,
) -> Verdict {
  amount = quantity.amount
  is_small = 0.0 < amount <= largest_change
  if sentence.is_second_choice(at) { return (:nothing, :unread) }
  if sentence.is_restatement(at) { return (:nothing, :description) }
  match quantity.unit {
    :per_hour => hourly_rate_of(sentence.terms[at], amount)
    :minutes if not survey.has_use_for_time or is_moment(sentence, at) => (:nothing, :unread)
    :minutes if sentence.has_loose_unit(at) => (:lost_hold, :unclear_length)
    :minutes => @read_time(sentence, at, quantity)
    :cone if sentence.has_target_cue(at) and not is_outcome(sentence, at) =>
      (:goal(:to(amount)), :cone)
    :cone
      if sentence.is_bracketed_cone(at)
        or survey.restated_cones.has(quantity)
        or @course.is_at(quantity) => (:nothing, :description)
    :cone => (:cone(amount), none)
    :bare if amount == full_speed_rate => (rate_of(amount), none)
    :bare | :degrees if is_limit(sentence, survey, at) or is_top_of_range(sentence, at) =>
      (:nothing, :limit)
    :bare | :degrees if is_top_of_range(sentence, at + 2) =>
      (:goal(if sentence.cue(at) == "to" { :to(amount) } else { :at(amount) }), :range)
    :bare | :degrees if is_small and sentence.is_beside_target(at) => (:nothing, :beside_target)
    :bare | :degrees if is_small and sentence.is_offset(at) => (:move, :unread)
    :bare | :degrees if sentence.starts_ramp(at) => (:goal(:from(amount)), none)
    :bare | :degrees if sentence.starts_ramp(at - 2) => (:goal(:to(amount)), none)
    :bare | :degrees if is_instruction and sentence.starts_cold(at) => (:goal(:from(amount)), none)
    :bare | :degrees
      if is_instruction and sentence.word(at - 1) == "-" and sentence.starts_cold(at - 2) =>
        (:goal(:to(amount)), none)
    :bare | :degrees if sentence.is_unlabeled_rate(at, amount) =>
      hourly_rate_of(sentence.terms[at], amount, guess: :per_hour)
    :bare if sentence.is_list_number(at) => @read_list_number(amount)
    :bare if sentence.is_bare_hold(at) => @read_bare_hold(sentence, at, quantity)
    :bare | :degrees if is_instruction and goal_at(sentence, survey, at, amount) is some(goal) =>
      (:goal(goal), none)
    // This may have been a temperature, so a hold after it mustn't go to the step before.
    :bare | :degrees if is_instruction and amount > largest_change => (:move, :unread)
    :bare | :degrees => (:nothing, :unread)
  }
}

fn Legend.read_bare_hold(self, sentence: Sentence, at: Int, quantity: Quantity) -> Verdict {
  if is_other_time_unit(sentence.word(at + 1)) { return (:lost_hold, :other_unit) }
  if sentence.has_loose_unit(at) { return (:lost_hold, :unclear_length) }
  (meaning, reason) = @read_hold(sentence.terms[at], quantity)
  may_be_temperature = meaning is :hold(_) and sentence.may_be_temperature(at)
  (meaning, if may_be_temperature { :may_be_temperature } else { reason })
}

fn Legend.read_time(self, sentence: Sentence, at: Int, quantity: Quantity) -> Verdict {
  is_ramp = is_ramp_time(sentence, at) or leads_into_move(sentence, at)
  is_held = any i in at - 2..at { means_hold(sentence.word(i)) }
  if is_ramp or (sentence.leads_to_target(at) and not is_held) {
    return (:tempo(:over(quantity.amount)), none)
  }

  @read_hold(sentence.terms[at], quantity)
}

// A row that doesn't fit its heading is read as prose, but its hold is still in the heading's unit.
fn Legend.read_hold(self, term: Term, quantity: Quantity) -> Verdict {
  unit = if term.place.is_ruled() { @heading.hold_unit() } else { none }
  hold_of(term, quantity, if unit is none { @hold_unit } else { unit })
}

fn goal_at(sentence: Sentence, survey: Survey, at: Int, degrees: F64) -> Goal? {
  cue = sentence.cue(at)
  is_compared = sentence.word(at + 1) is "cooler" | "lower" | "hotter" | "higher"
  if degrees <= largest_change and (is_compared or sentence.has_change_cue(at)) {
    if counts_something_else(sentence, at) { return none }
    direction = try if is_compared {
      direction_of(sentence.word(at + 1))
    } else {
      direction_of_change(sentence, survey, at)
    }

    return :change(if direction == :up { degrees } else { -degrees })
  }

  if cue == "from" { return :from(degrees) }
  if cue == "at" or means_hold(cue) { return :at(degrees) }
  next = if is_filler(sentence.word(at + 1)) { at + 2 } else { at + 1 }
  is_timed = sentence.word(next) == "for"
    or means_hold(sentence.word(next))
    or sentence.unit(next) == :minutes
  is_target = sentence.has_target_cue(at) or is_timed or sentence.unit(at) == :degrees
  if is_target and cue != "by" { :to(degrees) } else { none }
}

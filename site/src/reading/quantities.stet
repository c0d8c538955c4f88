// Finds the amounts in a run of tokens, with their units. What each is for is decided later.
import ../rules/scales { Scale }
import ./asides { Aside }
import ./cones { cone_fahrenheit }
import ./restatements { Restatement, without_restatements }
import ./sentence { largest_change }
import ./spelling {
  added_part_at, ends_time, is_tight_dash, part_of_hour_at, past_hour, spelled_number,
}
import ./tokens { Place, Span, Token, flexible_tag, protected_tag, starts_line, text_at }
import ./vocabulary { means_hold }

// A cone's amount is its temperature in Fahrenheit.
pub type Unit = bare | degrees | cone | per_hour | minutes

// If a time `has_parted_minutes`, it's in hours, and may be one with the minutes two terms later.
// The range "1-1.5" `ends_in_fraction`.
pub data Quantity {
  amount: F64,
  unit: Unit,
  scale: Scale? = none,
  is_range: Bool = false,
  ends_in_fraction: Bool = false,
  has_parted_minutes: Bool = false,
}

// Potters round what they convert, and a cone has no exact temperature. This is in °F.
const rounding = 50.0

// Says whether the two could be one temperature, written in each scale.
pub fn Quantity.converts_to(self, other: Quantity) -> Bool {
  (cool, hot) = if @amount < other.amount { (self, other) } else { (other, self) }
  could_differ = cool.scale != Scale.fahrenheit and hot.scale != Scale.celsius
  could_differ and (cool.amount * 1.8 + 32.0 - hot.amount).abs() <= rounding
}

pub fn Quantity.reaches(self, cone: Quantity) -> Bool {
  @converts_to(cone) or (@scale != Scale.celsius and (@amount - cone.amount).abs() <= rounding)
}

// A firing that sets out from no more than this needs no step to get there.
pub fn is_warm_room(degrees: F64, scale: Scale) -> Bool {
  degrees <= if scale == :celsius { 40.0 } else { 104.0 }
}

// What a tag after an amount says. If there's none, the span is the empty place where one would go.
pub data Tag { is_protected: Bool?, span: Span }

// A word, or a whole quantity, in which case `text` is just its first token. The time in "total
// hold time: 6 hours" `may_be_sum` of other holds, and a line's opening "1.100C/h"
// `may_be_numbered`.
pub data Term {
  text: Text,
  quantity: Quantity?,
  span: Span,
  place: Place,
  tag: Tag,
  may_end_sentence: Bool = false,
  may_be_sum: Bool = false,
  may_be_numbered: Bool = false,
  restatements: List<Restatement> = [],
  aside: Aside? = none,
}

pub fn terms_in(tokens: [Token]) -> List<Term> {
  (kept, restatements) = without_restatements(tokens)
  var terms = plain_terms_in(kept)
  for restatement in restatements {
    edit term = terms[terms.partition_point(it => it.span.start < restatement.after) - 1]
    term.span.end = min(term.span.end, restatement.after)
    term.restatements.push(restatement)
    if edit term.quantity is some(quantity)
        and quantity.scale is none
        and quantity.unit != :minutes {
      quantity.scale = restatement.implied_scale()
    }
  }

  terms
}

// Each reader here is given the index of its first token, and returns the one after its last.
fn plain_terms_in(tokens: [Token]) -> List<Term> {
  var terms = List<Term>(), at = 0
  while at < tokens.size {
    found = quantity_at(tokens, at)
    next = found.map(it => it.1) else (at + 1)
    span = Span { start: tokens[at].span.start, end: tokens[next - 1].span.end }
    is_tagged = found is not none and [protected_tag, flexible_tag].has(text_at(tokens, next))
    tag = if is_tagged {
      Tag { is_protected: tokens[next].text == protected_tag, span: tokens[next].span }
    } else {
      Tag { is_protected: none, span: Span { start: span.end, end: span.end } }
    }

    terms.push(Term {
      text: tokens[at].text,
      quantity: found.map(it => it.0),
      span,
      place: tokens[at].place,
      tag,
      may_end_sentence: tokens[next - 1].may_end_sentence,
      may_be_numbered: starts_line(tokens, at)
        and decimal_places(tokens[at].text) >= 2
        and tokens[next - 1].text != "minute",
    })

    at = if is_tagged { next + 1 } else { next }
  }

  terms
}

pub fn quantity_at(tokens: [Token], at: Int) -> (Quantity, Int)? {
  if text_at(tokens, at) == "cone" {
    degrees = try cone_fahrenheit(text_at(tokens, at + 1))
    return (Quantity { amount: F64(degrees), unit: :cone, scale: :fahrenheit }, at + 2)
  }

  if set_phrase_at(tokens, at) is some(found) { return found }
  if clock_minutes(text_at(tokens, at), ':') is some(amount) {
    return (Quantity { amount, unit: :minutes }, skip(tokens, at + 1, "hour"))
  }

  (amount, after_number) = try number_at(tokens, at)
  if range_end_at(tokens, after_number) is some((other, after_range)) {
    // The far end of "1260-80" is 1280.
    is_shortened = amount > largest_change and F64(Scale.celsius.room) <= other < 100.0
    low = if is_shortened { amount } else { min(amount, other) }
    (quantity, next) = with_unit(low, tokens, after_range)

    // In "600-1280 at 150 an hour" and "0-600C", the numbers are a ramp's two ends.
    lead = text_at(tokens, at - 1)
    has_tempo = text_at(tokens, skip_brackets(tokens, next)) is "at" | "over" | "in"
    is_from_zero = amount == 0.0
      and not (lead is "at" | "for" or means_hold(lead))
      and (quantity.unit == :degrees or not tokens[at].place.is_ruled())
    ends_in_fraction = other != other.floor() or decimal_places(tokens[after_number + 1].text) > 0
    is_hours = ends_in_fraction and other < F64(Scale.celsius.room)
    is_ramp = quantity.unit is :bare | :degrees
      and lead != "to"
      and not is_hours
      and (has_tempo or is_from_zero)
    if not is_ramp {
      return (Quantity { ..quantity, is_range: true, ends_in_fraction }, next)
    }
  }

  // A number in words needs a unit, or "this one" would be an amount.
  (quantity, next) = with_unit(amount, tokens, after_number)
  if quantity.unit == :bare and spelled_number(tokens[at].text) is not none { return none }
  (quantity, next)
}

fn set_phrase_at(tokens: [Token], at: Int) -> (Quantity, Int)? {
  if part_of_hour_at(tokens, at) is some((part, next)) { return (time_of(part * 60.0), next) }

  if text_at(tokens, at) is "an" | "another" and text_at(tokens, at + 1) == "hour" {
    return time_at(1.0, tokens, at + 1)
  }

  if text_at(tokens, at) != "room" or not text_at(tokens, at + 1).starts_with("temp") {
    return none
  }

  (Quantity { amount: F64(Scale.celsius.room), unit: :degrees, scale: :celsius }, at + 2)
}

// Reads 1:30, or a controller's 1.30, as 90.
pub fn clock_minutes(text: Str, separator: Ascii) -> F64? {
  (hours, some(minutes)) = text.cut(separator) else return none
  if minutes.size != 2 { return none }
  (try hours.to_float()) * 60.0 + try minutes.to_float()
}

fn number_at(tokens: [Token], at: Int) -> (F64, Int)? {
  text = text_at(tokens, at)
  if spelled_number(text) is not none and is_after_hundred(tokens, at) { return none }
  (amount, next) = try if spelled_number(text) is some(tens) {
    ones_at = skip(tokens, at + 1, "-")
    ones = if tens >= 20 { spelled_number(text_at(tokens, ones_at)) } else { none }
    some(
      if ones is some(it) and it < 10 { (F64(tens + it), ones_at + 1) } else { (F64(tens), at + 1) }
    )
  } else {
    numeral(text).map(it => (it, at + 1))
  }

  // Only a whole number can have a fraction after it.
  if amount != amount.floor() { return (amount, next) }

  part_at = if links_fraction(amount, tokens, next) { next + 1 } else { next }
  if fraction(text_at(tokens, part_at)) is some(part)
      and tokens[part_at].place == tokens[at].place {
    return (amount + part, part_at + 1)
  }

  (part, end) = added_part_at(tokens, next, before_unit: true) else return (amount, next)

  // As in "to 1100 and one half hour there".
  is_own_time = amount >= F64(Scale.celsius.room) and past_hour(tokens, end) is not none
  if is_own_time { (amount, next) } else { (amount + part, end) }
}

// Hundreds aren't read in words, and the end of "a hundred and twenty-five" is no number by itself.
fn is_after_hundred(tokens: [Token], at: Int) -> Bool {
  before = tokens[..at].last_items(4)
  lead = before.last_where(it => it.text is not "and" | "-" and spelled_number(it.text) is none)
  lead?.text == "hundred"
}

// As in "1-1/2 hours" and "1 and 1/2 hours", but not "to 1280 and 1/2 hour there".
fn links_fraction(whole: F64, tokens: [Token], at: Int) -> Bool {
  is_link = text_at(tokens, at) == "and" or is_tight_dash(tokens, at)
  is_link and whole < F64(Scale.celsius.room)
}

fn numeral(text: Str) -> F64? {
  if not text.bytes.any(byte => byte.is_digit()) { return none }
  if text.has('/') { return fraction(text) }
  "0{with_point(text)}".to_float()
}

// A comma may be a decimal point, or divide the thousands.
fn with_point(number: Str) -> Text {
  number.replace(",", if number.size == "2,345".size { "" } else { "." })
}

pub fn decimal_places(number: Str) -> Int { with_point(number).cut('.').1?.size else 0 }

fn fraction(text: Str) -> F64? {
  (above, some(below)) = text.cut('/') else return none
  if below == "0" { return none }
  (try above.to_float()) / try below.to_float()
}

// "3-4" and "3 to 4 hours" are ranges, but "150 to 600" and "1 - 300" aren't.
fn range_end_at(tokens: [Token], at: Int) -> (F64, Int)? {
  if text_at(tokens, at) is not "-" | "to" | "or" { return none }
  (amount, next) = try number_at(tokens, at + 1)
  is_rising = (numeral(tokens[at - 1].text) else 0.0) < amount
  is_time = text_at(tokens, next) is "hour" | "minute"
  if (if is_time { is_rising } else { is_tight_dash(tokens, at) }) { (amount, next) } else { none }
}

fn with_unit(amount: F64, tokens: [Token], at: Int) -> (Quantity, Int) {
  if time_at(amount, tokens, time_unit_at(amount, tokens, at)) is some(found) { return found }

  after_sign = skip(tokens, at, "deg")
  scale = scale_named(text_at(tokens, after_sign))
  after_scale = if scale is none { after_sign } else { skip(tokens, after_sign + 1, "deg") }
  if period_at(amount, tokens, after_scale) is some((minutes, next)) {
    return (Quantity { amount: amount * 60.0 / minutes, unit: :per_hour, scale }, next)
  }

  (Quantity { amount, unit: if after_scale > at { :degrees } else { :bare }, scale }, after_scale)
}

// Steps over what may come before a unit of time, as in "2 full hours" and "3/4 of an hour".
fn time_unit_at(amount: F64, tokens: [Token], at: Int) -> Int {
  if 0.0 < amount < 1.0 and text_at(tokens, skip(tokens, at, "of")) == "an" {
    return skip(tokens, at, "of") + 1
  }

  next = skip(tokens, at, "-")
  is_extra =
    text_at(tokens, next) is "more" | "full" | "whole" | "further" | "extra" | "additional" | "+"
  if is_extra { next + 1 } else { next }
}

pub table scale_named(word: Str) -> Scale? {
  "c" or "celsius"    => :celsius
  "f" or "fahrenheit" => :fahrenheit
  else                => none
}

// Reads the unit after an amount of time, and any minutes that follow its hours.
fn time_at(amount: F64, tokens: [Token], at: Int) -> (Quantity, Int)? {
  if text_at(tokens, at) == "minute" { return (time_of(amount), at + 1) }
  if text_at(tokens, at) != "hour" { return none }
  hours = time_of(amount * 60.0)
  if tokens[at].may_end_sentence { return (hours, at + 1) }
  if are_parted_minutes(tokens, at + 1) {
    return (Quantity { ..hours, has_parted_minutes: true }, at + 1)
  }

  if added_part_at(tokens, at + 1, before_unit: false) is some((part, next)) {
    return (time_of((amount + part) * 60.0), next)
  }

  if number_at(tokens, skip(tokens, at + 1, "and")) is some((minutes, next)) {
    is_attached = tokens[at].span.end == tokens[at + 1].span.start  // As in 2h30.
    after_unit = skip(tokens, next, "minute")
    is_next_cell = tokens[at].place.is_ruled() and tokens[at + 1].place != tokens[at].place
    is_spoken = spelled_number(tokens[at + 1].text) is not none
      and 5.0 <= minutes < 60.0
      and ends_time(tokens, next)
    if (is_attached or is_spoken or after_unit > next) and not is_next_cell {
      return (time_of(hours.amount + minutes), after_unit)
    }
  }

  (hours, at + 1)
}

fn time_of(minutes: F64) -> Quantity { Quantity { amount: minutes, unit: :minutes } }

// Finds the minutes of "2 hours, 30 minutes" and "2 hours and 30 minutes at 1050", but not of "1
// hour, 30 minutes for small pots".
fn are_parted_minutes(tokens: [Token], link: Int) -> Bool {
  if text_at(tokens, link) is not "," | "and" { return false }
  (minutes, unit_at) = number_at(tokens, link + 1) else return false
  if text_at(tokens, unit_at) != "minute" { return false }
  next = skip(tokens, skip(tokens, unit_at + 1, protected_tag), flexible_tag)
  if tokens[link].text == "and" { return text_at(tokens, next) == "at" }
  minutes < 60.0 and ends_hold(tokens[unit_at], tokens[next..])
}

// Says whether a unit ends its sentence or its line, or "then" is the next word.
fn ends_hold(unit: Token, rest: [Token]) -> Bool {
  next = rest.first_where(it => it.text is not "," | ")" | "-") else return true
  is_shortened = unit.span.end - unit.span.start < unit.text.size
  goes_on = is_shortened and next.text is "for" | "if" | "when" | "with" | "on" | "or"
  next.text is "." | "then"
    or next.place.line != unit.place.line
    or (unit.may_end_sentence and not goes_on)
}

// Reads the "per hour" or "every 15 minutes" of a rate, as minutes.
fn period_at(degrees: F64, tokens: [Token], at: Int) -> (F64, Int)? {
  if text_at(tokens, at) is "dph" | "ph" | "hour" { return (60.0, at + 1) }
  if text_at(tokens, at) is not "per" | "an" | "a" { return none }
  (count, next) = number_at(tokens, at + 1) else (1.0, at + 1)
  is_hold = next > at + 1 and degrees > 200.0  // As in "1100°C/2h".
  if is_hold or count == 0.0 { return none }
  match text_at(tokens, next) {
    "hour" => (count * 60.0, next + 1)
    "minute" => (count, next + 1)
    else => none
  }
}

// Steps over a remark in brackets, if one comes next.
fn skip_brackets(tokens: [Token], at: Int) -> Int {
  if text_at(tokens, at) != "(" { return at }
  length = tokens[at + 1..].find_where(it => it.text is "(" | ")" | ".") else return at
  if tokens[at + 1 + length].text == ")" { at + length + 2 } else { at }
}

// Steps over the words if they come next, and otherwise stays put.
fn skip(tokens: [Token], at: Int, words: Str) -> Int {
  var next = at
  for word in words.words() {
    if text_at(tokens, next) != word { return at }
    next += 1
  }

  next
}

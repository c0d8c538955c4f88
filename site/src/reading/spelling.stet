// Reads the numbers and fractions that are written in words. Each reader is given the index of its
// first token, and returns the one after its last.
import ./tokens { Token, flexible_tag, has_digit, protected_tag, text_at }

const units: List<Text> = [
  "one", "two", "three", "four", "five", "six", "seven", "eight", "nine", "ten", "eleven", "twelve",
  "thirteen", "fourteen", "fifteen", "sixteen", "seventeen", "eighteen", "nineteen",
]

const tens: List<Text> = [
  "twenty", "thirty", "forty", "fifty", "sixty", "seventy", "eighty", "ninety",
]

pub fn spelled_number(word: Str) -> Int? {
  if units.find(word) is some(index) { return index + 1 }
  tens.find(word).map(index => (index + 2) * 10)
}

table denominator(word: Str) -> Int? {
  "half" or "halves"      => 2
  "third" or "thirds"     => 3
  "quarter" or "quarters" or "fourth" or "fourths" => 4
  "fifth" or "fifths"     => 5
  "sixth" or "sixths"     => 6
  "eighth" or "eighths"   => 8
  "tenth" or "tenths"     => 10
  "twelfth" or "twelfths" => 12
  else                    => none
}

fn is_fraction_word(word: Str) -> Bool {
  denominator(word) is not none or word is "⅓" | "⅔" | "⅕" | "⅙" | "⅛" | "⅜" | "⅝" | "⅞"
}

// Not all of these can be read.
pub fn is_number_word(word: Str) -> Bool {
  spelled_number(word) is not none or is_fraction_word(word) or word is "zero" | "dozen" | "hundred"
}

// "A third" may count rings as well as measure an hour.
fn is_ordinal(word: Str) -> Bool { word is not "half" | "quarter" }

// Reads "one half" or "three-quarters".
fn counted_fraction_at(tokens: [Token], at: Int) -> (F64, Int)? {
  above = try spelled_number(text_at(tokens, at))
  name = past_hyphen(tokens, at + 1)
  below = try denominator(text_at(tokens, name))
  if above < below { (F64(above) / F64(below), name + 1) } else { none }
}

// Reads "half" or "third", but not "thirds".
fn single_fraction_at(tokens: [Token], at: Int) -> (F64, Int)? {
  below = try denominator(text_at(tokens, at))
  if tokens[at].text.ends_with("s") { none } else { (1.0 / F64(below), at + 1) }
}

// Reads "half an hour", "quarter-hour" or "two thirds of an hour", in hours.
pub fn part_of_hour_at(tokens: [Token], at: Int) -> (F64, Int)? {
  counted = counted_fraction_at(tokens, at)
  (part, next) = try if counted is none { single_fraction_at(tokens, at) } else { counted }
  end = try past_hour(tokens, next)
  may_count = counted is none and is_ordinal(tokens[at].text) and not says_an_hour(tokens, next)
  if may_count { none } else { (part, end) }
}

// Reads any "and a half" that comes next. In "and a quarter of an hour", that's a time of its own.
// "And a third" has to be `before_unit`.
pub fn added_part_at(tokens: [Token], at: Int, before_unit: Bool) -> (F64, Int)? {
  link = past_hyphen(tokens, at)
  if text_at(tokens, link) != "and" { return none }
  start = past_hyphen(tokens, link + 1)
  name = past_hyphen(tokens, start + 1)
  is_single = text_at(tokens, start) == "a"
  (part, next) = try if is_single {
    single_fraction_at(tokens, name)
  } else {
    counted_fraction_at(tokens, start)
  }

  may_count = is_single
    and is_ordinal(tokens[name].text)
    and not (before_unit and past_hour(tokens, next) is not none)
  if may_count or says_an_hour(tokens, next) { none } else { (part, next) }
}

// Steps over "hour", "an hour" or "of an hour", with any dashes.
pub fn past_hour(tokens: [Token], at: Int) -> Int? {
  length = try tokens[at..].first_items(6).find_where(it => it.text is not "-" | "of" | "an" | "a")
  if tokens[at + length].text == "hour" { at + length + 1 } else { none }
}

fn says_an_hour(tokens: [Token], at: Int) -> Bool {
  past_hour(tokens, at) is some(end) and tokens[at..end].any(it => it.text is "an" | "a")
}

pub fn is_tight_dash(tokens: [Token], at: Int) -> Bool {
  text_at(tokens, at) == "-" and tokens[at - 1].span.end == tokens[at].span.start
}

fn past_hyphen(tokens: [Token], at: Int) -> Int {
  if is_tight_dash(tokens, at) { at + 1 } else { at }
}

// Says whether the word before `at` can only be the end of a time, as in "two hours thirty at
// 1100", and doesn't count something, as in "two hours thirty pots".
pub fn ends_time(tokens: [Token], at: Int) -> Bool {
  word = text_at(tokens, at)
  word is "" | "\n" | "." | "," | ")" | "and" | "then"
    or [protected_tag, flexible_tag].has(word)
    or (word == "at" and has_digit(text_at(tokens, at + 1)))
}

// Says whether the line's end at `at` is inside a time, such as "an hour and a half". The next line
// mustn't read as a new sentence.
pub fn is_inside_time(tokens: [Token], at: Int, notes: Str) -> Bool {
  if is_fraction_word(text_at(tokens, at - 1)) and text_at(tokens, at + 1) == "of" { return true }
  var first = at - 1, next = at + 1
  while is_link(text_at(tokens, first)) or text_at(tokens, first) == "-" { first -= 1 }
  while is_link(text_at(tokens, next)) or (next > at + 1 and is_tight_dash(tokens, next)) {
    next += 1
  }

  (before, after) = (text_at(tokens, first), text_at(tokens, next))
  if not is_number_word(after) { return false }

  is_linked = tokens[first + 1..next].any(it => it.text is "and" | "plus" | ",")
  is_small = (before.to_int() else 100) < 20
  if is_linked and is_fraction_word(after) {
    return before == "hour" or is_small or is_number_word(before)
  }

  if notes[tokens[at + 1].span.start] is 'A'..='Z' { return false }
  if before != "hour" { return is_number_word(before) or (is_linked and is_small) }
  ones = past_hyphen(tokens, next + 1)
  is_linked
    or ends_time(tokens, if is_number_word(text_at(tokens, ones)) { ones + 1 } else { ones })
}

fn is_link(word: Str) -> Bool { word is "and" | "a" | "plus" | "," }

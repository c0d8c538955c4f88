// Splits notes into numbers and lowercase words. A symbol is respelled as the word that it stands
// for, so "150°/h → 600" and "150 deg per h to 600" look the same to everything after this.
import ./directions { direction_of }
import ./heat { parts_the_heat }
import ./spelling { is_inside_time }

// Offsets in the notes' bytes.
pub data Span { start: Int, end: Int }

// `line` is the offset of the line's first token. Bars and tabs divide it into `width` cells.
pub data Place { line: Int, cell: Int = 0, width: Int }

// `may_end_sentence` is for a unit of time whose dot was dropped as an abbreviation's.
pub data Token { text: Text, span: Span, place: Place, may_end_sentence: Bool = false }

// One tab could be a list's, but more make a table's line.
pub fn Place.is_ruled(self) -> Bool { @width > 2 }

pub const full_stop = "."
pub const protected_tag = "[protected]"
pub const flexible_tag = "[flexible]"

const digits = ascii_set("0123456789")
const indents = ascii_set(" \t")
const dividers = ascii_set("|\t")
const letters = ascii_set_where(c => c is 'a'..='z' | 'A'..='Z')

table respelled(text: Str) -> Str {
  "°" or "º" or "˚" or "degree" or "degrees" or "degs" => "deg"
  "℃" or "centigrade" or "degc"            => "celsius"
  "℉" or "degf"                            => "fahrenheit"
  "oc"                                     => "c"
  "h" or "hr" or "hrs" or "hours"          => "hour"
  "m" or "min" or "mins" or "minutes"      => "minute"
  "→" or "->" or "=>" or "until" or "till" => "to"
  "@"                                      => "at"
  "/" or "every" or "each"                 => "per"
  "^" or "Δ" or "∆" or "△"                 => "cone"
  "–" or "—" or "−"                        => "-"
  "["                                      => "("
  "]"                                      => ")"
  "'t" or "’t"                             => "not"
  "&"                                      => "and"
  "~" or "≈" or "around" or "approx" or "approximately" or "roughly" => "about"
  ";" or "!" or "?"                        => "."
  "½"                                      => "1/2"
  "¼"                                      => "1/4"
  "¾"                                      => "3/4"
  else                                     => text
}

pub fn tokens_in(notes: Str) -> List<Token> {
  var tokens = List<Token>(), place = line_from(notes, 0, 0), start = place.line
  var table_width = 0
  while start < notes.size {
    end = token_end(notes, start)
    text = notes[start..end].lower_ascii()
    if not is_decoration(text) {
      tokens.push(Token { text: respelled(text), span: Span { start, end }, place })
    }

    if dividers.has(notes[start]) { place.cell += 1 }
    if text == "\n" {
      if place.width > 1 { table_width = place.width }
      place = line_from(notes, end, table_width)
    }

    start = max(end, place.line)
  }

  without_labels(with_sentences_marked(tokens, notes), notes)
}

// Tabs at the start of a line are blank cells if they make it as wide as the table above it.
fn line_from(notes: Str, start: Int, table_width: Int) -> Place {
  line = notes.bytes.skip(start, indents)
  width = notes.bytes[line..].cut('\n').0.count(byte => dividers.has(byte)) + 1
  tabs = notes.bytes[start..line].count(byte => byte == '\t')
  blanks = if width > 1 and tabs + width == table_width { tabs } else { 0 }
  Place { line, cell: blanks, width: blanks + width }
}

fn is_decoration(text: Str) -> Bool {
  text is " " | "\t" | "\r" | "\u{a0}" | "\u{2009}" | "\u{202f}" | "|" | "*" | "•" | "_" | "#"
}

fn token_end(notes: Str, start: Int) -> Int {
  if digits.has(notes[start]) or is_leading_point(notes, start) { return number_end(notes, start) }
  if letters.has(notes[start]) { return notes.bytes.skip(start, letters) }
  for ending in ["'t", "’t"] {
    end = start + ending.size
    is_last = notes[start..].starts_with(ending) and notes.bytes.skip(end, letters) == end
    if is_last and start > 0 and notes[start - 1] == 'n' { return end }
  }

  for whole in [protected_tag, flexible_tag, "->", "=>"] {
    if notes[start..].first_bytes(whole.size).lower_ascii() == whole { return start + whole.size }
  }

  start + notes[start..].first_chars(1).size
}

// As in "hold .5 hours".
fn is_leading_point(notes: Str, at: Int) -> Bool {
  at > 0
    and notes[at - 1] is ' ' | '\t' | '|'
    and notes[at] == '.'
    and notes.bytes.skip(at + 1, digits) > at + 1
}

// A number can have two runs of digits, as 2.5, 1:30, 3/4, 2,345, 1,5 and 1,25 h do.
fn number_end(notes: Str, start: Int) -> Int {
  middle = notes.bytes.skip(start, digits)
  separator = notes.get(middle) else return middle
  end = notes.bytes.skip(middle + 1, digits)
  (before, after) = (middle - start, end - middle - 1)
  is_one_number = match separator {
    '.' => after > 0
    ':' => after == 2
    '/' => before == 1 and after == 1
    ',' if joins_digits(notes, start - 1) or joins_digits(notes, end) => false
    ',' => before == 1 and (after is 1 | 3 or (after == 2 and is_hours(notes[end..])))
    else => false
  }

  if is_one_number { end } else { middle }
}

// In "2,150,1280" and "1,0.25,100", no comma is inside a number.
fn joins_digits(notes: Str, at: Int) -> Bool {
  notes.get(at) is some(',' | '.' | ':')
    and [at - 1, at + 1].all(it => notes.get(it) is some(byte) and byte.is_digit())
}

fn is_hours(rest: Str) -> Bool {
  start = rest.bytes.skip(0, indents)
  respelled(rest[start..rest.bytes.skip(start, letters)].lower_ascii()) == "hour"
}

// A line's end is a full stop, unless the sentence was plainly wrapped. An abbreviation's dot
// isn't.
fn with_sentences_marked(tokens: [Token], notes: Str) -> List<Token> {
  var marked = List<Token>()
  for index, token in tokens {
    is_tagged = [protected_tag, flexible_tag].has(text_at(tokens, index - 1))
    before = text_at(tokens, if is_tagged { index - 2 } else { index - 1 })
    after = text_at(tokens, index + 1)
    if token.text == "\n" {
      places = tokens[index..].first_items(2).map(it => it.place)
      is_in_table = places.any(it => it.is_ruled()) or places.all(it => it.width == 2)
      goes_on = is_wrapped(before, after) or is_inside_time(tokens, index, notes)
      if is_in_table or not goes_on or ends_at_target(tokens, index, notes) {
        marked.push(Token { ..token, text: full_stop })
      }
    } else if is_abbreviation(before, notes[token.span.start..]) {
      unit_at = if is_tagged { index - 2 } else { index - 1 }
      marked[marked.size - (index - unit_at)].may_end_sentence =
        before is "hour" | "minute" and not runs_on(tokens, unit_at, index + 1, notes)
    } else if not is_inside_change(tokens, index) {
      marked.push(token)
    }
  }

  marked
}

fn is_wrapped(before: Str, after: Str) -> Bool {
  before is "to" | "at" | "for" | "over" | "in" | "of" | "by" | "from" | "per" | "an" | "cone"
    or after is "hour" | "minute" | "deg" | "per" | "an" | "for"
    or parts_the_heat(before, after)
}

// "Fire to 1280C" isn't made a rate by a line that begins "An hour" or "°C/hr".
fn ends_at_target(tokens: [Token], at: Int, notes: Str) -> Bool {
  next = tokens.get(at + 1) else return false
  if next.text == "for" or notes[next.span.start] is 'a'..='z' { return false }
  words = tokens[..at].last_items(4).map(it => it.text).filter(it => not is_degrees_unit(it))
  words[..] is [.., "to", number] and has_digit(number)
}

fn is_degrees_unit(word: Str) -> Bool { word is "deg" | "c" | "f" | "celsius" | "fahrenheit" }

fn is_abbreviation(word: Str, rest: Str) -> Bool {
  after = rest.strip_prefix(". ") else return false
  word is "deg" | "about"
    or (word is "hour" | "minute" and after.get(0) is some('a'..='z' | '0'..='9'))
}

// As in "1 hr. 30 min" and "4 hrs. to 600", but not "90C/hr. 30 min". A word that's spelled out has
// no dot of its own.
fn runs_on(tokens: [Token], unit_at: Int, next: Int, notes: Str) -> Bool {
  unit = tokens[unit_at]
  is_spelled_out = notes[unit.span.start..unit.span.end].lower_ascii().starts_with(unit.text)
  goes_on = text_at(tokens, next) is "to" | "at" | "of" | "in" | "and" | "hold" | "soak" | "total"
  adds_minutes = text_at(tokens, next + 1) == "minute" and text_at(tokens, unit_at - 1) != "per"
  not is_spelled_out and (goes_on or adds_minutes)
}

// This finds the dot of "lower the temp. 50 degrees".
fn is_inside_change(tokens: [Token], at: Int) -> Bool {
  if tokens[at].text != "." or text_at(tokens, at - 1) != "temp" { return false }
  verb = text_at(tokens, if text_at(tokens, at - 2) == "the" { at - 3 } else { at - 2 })
  next = text_at(tokens, at + 1)
  direction_of(verb) is not none and (next is "by" | "to" | "about" | "another" or has_digit(next))
}

// A label after an amount becomes the bracket of "2)", so that the amount doesn't run on past it.
fn without_labels(tokens: [Token], notes: Str) -> List<Token> {
  var kept = List<Token>()
  for at, token in tokens {
    if not is_label(tokens, at, notes) {
      kept.push(token)
    } else if follows_amount(tokens, at) {
      kept.push(Token { ..token, text: ")" })
    }
  }

  kept
}

fn follows_amount(tokens: [Token], at: Int) -> Bool {
  last = tokens[..at].last_where(it => not is_degrees_unit(it.text)) else return false
  has_digit(last.text) or ["hour", "minute", protected_tag, flexible_tag].has(last.text)
}

// This finds the 1 of "hold #1", but not the number of "cone #6" or "#150C/h", nor one after the #
// of a Markdown heading.
fn is_label(tokens: [Token], at: Int, notes: Str) -> Bool {
  token = tokens[at]
  if not has_digit(token.text) or text_at(tokens, at - 1) == "cone" { return false }
  sign = notes.bytes[..token.span.start].find_last_where(it => it != ' ') else return false
  is_heading = starts_line(tokens, at) and sign + 1 < token.span.start
  if notes[sign] != '#' or is_heading { return false }

  next = tokens.get(at + 1) else return true
  is_attached = next.span.start == token.span.end
  has_unit =
    is_degrees_unit(next.text) or (is_attached and next.text is "hour" | "minute" | "per" | "dph")
  not has_unit
}

pub fn has_digit(text: Str) -> Bool { text.bytes.any(it => it.is_digit()) }

pub fn starts_line(tokens: [Token], at: Int) -> Bool {
  at == 0 or tokens[at - 1].place.line != tokens[at].place.line
}

// Gives "" beyond either end.
pub fn text_at(tokens: [Token], index: Int) -> Str {
  if 0 <= index < tokens.size { tokens[index].text } else { "" }
}

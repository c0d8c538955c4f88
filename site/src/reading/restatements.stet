// Takes the second amount out of "270°F (150°C) per hour" or "2300°F/1260°C", so that the rest
// reads just as if it had never been there.
import ../rules/scales { Scale }
import ./quantities { Quantity, quantity_at }
import ./remarks { Reason }
import ./sentence { rate_limit, largest_list_number }
import ./tokens { Span, Token, text_at }
import ./vocabulary { is_filler, means_arrival, means_hold }

// The amounts are per hour if both were written with a period, and otherwise are just the degrees.
// `after` is the offset where the first one ends.
pub data Restatement { first: Quantity, second: Quantity, after: Int, span: Span }

// A quantity's tokens run from `start` to `end`, and any "per hour" among them begins at `period`.
data Amount { quantity: Quantity, degrees: Quantity, start: Int, period: Int, end: Int }

fn Amount.is_rate(self) -> Bool { @period < @end }

// Two amounts, with a bracket or a slash between them. `end` is past any closing bracket.
data Pair { first: Amount, second: Amount, is_bracketed: Bool, end: Int }

pub fn without_restatements(tokens: [Token]) -> (List<Token>, List<Restatement>) {
  var kept = List<Token>(), found = List<Restatement>(), at = 0
  while at < tokens.size {
    if pair_at(tokens, at) is some(pair) and pair.is_restatement(tokens) {
      kept.extend(tokens[at..pair.first.end])
      if not pair.first.is_rate() { kept.extend(tokens[pair.second.period..pair.second.end]) }
      found.push(pair.restatement(tokens))
      at = pair.end
    } else {
      kept.push(tokens[at])
      at += 1
    }
  }

  (kept, found)
}

fn amount_at(tokens: [Token], start: Int) -> Amount? {
  (quantity, end) = try quantity_at(tokens, start)
  if quantity.unit is :cone | :minutes or text_at(tokens, start - 1) == "cone" { return none }
  length =
    tokens[start..end].find_where(it => it.text is "per" | "an" | "a" | "dph" | "ph" | "hour")
  period = if quantity.unit == :per_hour and length is some(it) { start + it } else { end }
  Amount { quantity, degrees: try quantity_at(tokens[..period], start)?.0, start, period, end }
}

fn pair_at(tokens: [Token], at: Int) -> Pair? {
  first = try amount_at(tokens, at)
  if text_at(tokens, first.end) is not "(" | "per" { return none }
  is_hedged = text_at(tokens, first.end + 1) is "about" | "or" | "=" | "-"
  second = try amount_at(tokens, first.end + if is_hedged { 2 } else { 1 })
  if tokens[at].place.is_ruled() and tokens[second.start].place != tokens[at].place { return none }
  if tokens[first.end].text == "per" {
    return Pair { first, second, is_bracketed: false, end: second.end }
  }

  // In "600-1280C (1112-2336F) at 150/h", it's the far end that stands for the 1280.
  link = if second.quantity.is_range { second.start + 1 } else { second.end }
  has_far_end = text_at(tokens, link) is "-" | "to" and not first.quantity.is_range
  last = if has_far_end { try amount_at(tokens, link + 1) } else { second }
  if text_at(tokens, last.end) != ")" { return none }
  Pair {
    first,
    second: Amount { ..last, start: second.start },
    is_bracketed: true,
    end: last.end + 1,
  }
}

fn Pair.restatement(self, tokens: [Token]) -> Restatement {
  are_rates = @first.is_rate() and @second.is_rate()
  end = if are_rates { @second.end } else { @second.period }
  Restatement {
    first: if are_rates { @first.quantity } else { @first.degrees },
    second: if are_rates { @second.quantity } else { @second.degrees },
    after: tokens[@first.end - 1].span.end,
    span: Span { start: tokens[@second.start].span.start, end: tokens[end - 1].span.end },
  }
}

// Not every pair is one amount. "To 1280C (150C/hr)" is a step, and "150/300/10" is a row.
fn Pair.is_restatement(self, tokens: [Token]) -> Bool {
  both = @restatement(tokens)
  (before, after) = (text_at(tokens, @first.start - 1), text_at(tokens, @end))
  is_in_row = not @is_bracketed and (before == "per" or after == "per")
  if is_in_row and not (both.has_two_scales() and both.is_close()) { return false }

  leads_to_target = text_at(tokens, if after is "up" | "down" { @end + 1 } else { @end }) == "to"
  match (@first.is_rate(), @second.is_rate()) {
    (true, true) => true
    (true, false) => both.is_close()
      or (both.second.amount < rate_limit and (both.has_two_scales() or leads_to_target))
    (false, true) => @shares_period(tokens, leads_to_target)
    (false, false) if @is_before_period(tokens) => true
    (false, false) if @starts_cell(tokens) => not both.has_one_scale()
    (false, false) if @is_bracketed => both.is_same_temperature()
    (false, false) => both.has_two_scales() and both.is_same_temperature()
  }
}

// Says whether the "per hour" in "270°F (150°C/hr)" goes for the first number too.
fn Pair.shares_period(self, tokens: [Token], leads_to_target: Bool) -> Bool {
  both = @restatement(tokens)
  cue = tokens[..@first.start].last_where(it => not is_filler(it.text))?.text else ""
  is_target = cue == "from" or (means_arrival(cue) and cue != "at") or means_hold(cue)
  if is_target or both.has_one_scale() { return false }

  is_marked = both.has_two_scales() or not @is_bracketed
  could_be_rate = both.first.amount < rate_limit
    and (both.has_two_scales() or both.first.amount > largest_list_number)
  if leads_to_target {
    return both.is_close() or (could_be_rate and (is_marked or both.second.scale is not none))
  }

  is_cued = cue is "at" | "rate" or @starts_cell(tokens)
  is_marked and cue is not "preheat" | "by" and (both.is_close() or (could_be_rate and is_cued))
}

// Says whether the first amount would be a rate, but for the brackets.
fn Pair.is_before_period(self, tokens: [Token]) -> Bool {
  closed_up = tokens[@first.start..@first.end] + tokens[@end..].first_items(3)
  @is_bracketed and amount_at(closed_up, 0) is some(it) and it.is_rate()
}

fn Pair.starts_cell(self, tokens: [Token]) -> Bool {
  place = tokens[@first.start].place
  place.is_ruled() and (@first.start == 0 or tokens[@first.start - 1].place != place)
}

fn Restatement.has_one_scale(self) -> Bool {
  @first.scale is not none and @first.scale == @second.scale
}

fn Restatement.has_two_scales(self) -> Bool {
  (@first.scale, @second.scale) is (some(one), some(other)) and one != other
}

fn Restatement.is_same_temperature(self) -> Bool {
  @has_two_scales() or @first.converts_to(@second)
}

// A scale that isn't written is the other one. If neither is, the larger number is Fahrenheit.
fn Restatement.scales(self) -> (Scale, Scale) {
  match (@first.scale, @second.scale) {
    (some(one), some(other)) => (one, other)
    (some(:celsius), none) | (none, some(:fahrenheit)) => (:celsius, :fahrenheit)
    (none, none) if @first.amount < @second.amount => (:celsius, :fahrenheit)
    else => (:fahrenheit, :celsius)
  }
}

fn Restatement.is_same_rate(self) -> Bool {
  (one, other) = @scales()
  (first, second) = (@first.amount * F64(one.ticks), @second.amount * F64(other.ticks))
  (second - first).abs() * 10.0 <= first
}

// A rate that was converted as a temperature comes out within this many ticks of it, which is 5°C.
const misconversion = 45.0

// Says whether one number was plainly worked out from the other, rightly or not.
fn Restatement.is_close(self) -> Bool {
  (one, other) = @scales()
  first = (@first.amount - F64(one.freezing)) * F64(one.ticks)
  second = (@second.amount - F64(other.freezing)) * F64(other.ticks)
  one != other and (@is_same_rate() or (second - first).abs() <= misconversion)
}

// The 1112 of "1112 (600C)" is Fahrenheit.
pub fn Restatement.implied_scale(self) -> Scale? {
  is_telling = @second.scale is not none and (@is_close() or @first.converts_to(@second))
  if is_telling { @scales().0 } else { none }
}

pub fn Restatement.remark_as_rate(self) -> Reason {
  if @is_same_rate() { :description } else { :other_rate }
}

pub fn Restatement.remark_as_temperature(self) -> Reason {
  if @is_same_temperature() { :description } else { :unread }
}

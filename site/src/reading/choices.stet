// Finds another choice of time, such as the 30 of "hold 20 min, or 30 for large pots".
import ./asides { Aside }
import ./directions { direction_of }
import ./sentence { Sentence, longest_bare_hold }
import ./times { is_held, is_ramp_time }
import ./vocabulary { means_arrival, means_hold }

// Gives the position of the word, such as "or", that makes a bare number or a time another choice.
// The asides before it have been found.
pub fn choice_link(notes: Sentence, at: Int) -> Int? {
  if notes.unit(at) is not some(:bare | :minutes) or has_own_time(notes, at) { return none }

  // The far end of "takes 8 hours to 10 hours" is no more a hold than the near one.
  is_far_end = notes.unit(at) == :minutes and notes.word(at - 1) == "to" and at >= 2
  if is_far_end and notes.terms[at - 2].aside is some(:estimate(_)) { return at - 1 }

  if link_to_hold(notes, at) is some(link) { return link }
  link = try link_before(notes, at)
  first = try amount_before(notes, link)
  if notes.terms[first].aside is some(:estimate(_)) and is_held(notes, at) { return none }
  if could_be_first_choice(notes, first) { return link }

  // After "hold 3 hours at 1100", 4 is another time, but 1050 is another temperature.
  is_placed = notes.is_temperature(first) and notes.word(first - 1) == "at" and first >= 2
  is_short = notes.unit(at) == :minutes or notes.amount(at) < notes.amount(first) / 2.0
  if is_placed and is_short and could_be_first_choice(notes, first - 2) { link } else { none }
}

// As in "hold 2h-3h", "hold 2 hours (120 minutes)" and "hold 2 hours instead of 3 hours".
fn link_to_hold(notes: Sentence, at: Int) -> Int? {
  link = match (notes.word(at - 2), notes.word(at - 1)) {
    ("instead", "of") | ("rather", "than") => at - 2
    (_, "-" | "to" | "(" | "=") => at - 1
    else => return none
  }

  first = link - 1
  if notes.unit(at) != :minutes or notes.unit(first) != :minutes { return none }
  if notes.terms[first].aside is not none or is_ramp_time(notes, first) { return none }
  if is_held(notes, at) or notes.leads_to_target(at) { return none }

  // Dashes with spaces round them may divide a row, as in "600 - 2:00 - 0:10".
  is_divider = notes.word(link) == "-" and notes.terms[at].span.start > notes.terms[link].span.end
  if is_divider and not is_held(notes, first) { none } else { link }
}

// The 1100 of "or 1100 for 3 hours" can only be a temperature.
fn has_own_time(notes: Sentence, at: Int) -> Bool {
  is_linked = notes.word(at + 1) == "for" or means_hold(notes.word(at + 1))
  notes.unit(at) == :bare and is_linked and notes.unit(at + 2) == :minutes
}

// As in "or even 30", "or up to 30" and "or, for large pots, 30", but not "or so, 30".
fn link_before(notes: Sentence, at: Int) -> Int? {
  end = if notes.word(at - 2) == "up" and notes.word(at - 1) == "to" { at - 2 } else { at }
  link = notes.look_back(end, word => word != "or" and not moves_on(word))
  if notes.word(link) != "or" { return none }
  is_hedge = notes.word(link + 1) is "so" | "more" | "less" | "longer" | "thereabouts"
  is_parted = notes.word(link + 1) != "," and notes.terms[link..end].any(it => it.text == ",")
  if is_hedge or is_parted { none } else { link }
}

// Gives the last quantity before the "or", which may open a sentence of its own.
fn amount_before(notes: Sentence, link: Int) -> Int? {
  end = if notes.word(link - 1) == "." { link - 1 } else { link }
  found = try notes.terms[..end].find_last_where(
    it => it.aside != Aside.rest and (it.quantity is not none or moves_on(it.text))
  )
  if notes.unit(found) is none { none } else { found }
}

fn moves_on(word: Str) -> Bool {
  word is "." | "and" | "then" or means_arrival(word) or direction_of(word) is not none
}

fn could_be_first_choice(notes: Sentence, at: Int) -> Bool {
  term = notes.terms[at]
  is_in_row = term.place.is_ruled() or notes.unit(at - 1) is not none
  notes.unit(at) == :minutes
    or notes.is_bare_hold(at)
    or term.aside == Aside.choice
    or (notes.unit(at) == :bare and is_in_row and notes.amount(at) <= longest_bare_hold)
}

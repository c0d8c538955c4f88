// What may lie anywhere in a sentence. It's found once, and not again for each term that asks.
import ./directions { Direction, direction_of, plain_direction_of, speaks_of_fall }
import ./handling { ends_vent_search, opens_kiln }
import ./heat { is_the_heat }
import ./marks { Marks }
import ./quantities { Quantity }
import ./sentence { Sentence }
import ./statements { hold_unit_stated, mentions_both_scales }
import ./vocabulary { is_negation, means_hold, means_switch }

// A time is only of use beside a temperature or a word for holding.
// `timed_until` is the position before which a word for holding has a time. `restated_cones` are
// the cones that a temperature in the sentence is close to.
pub data Survey {
  has_both_scales: Bool,
  has_use_for_time: Bool,
  timed_until: Int,
  restated_cones: List<Quantity>,
  clause_ends: Marks,
  negation_fences: Marks,
  vent_fences: Marks,
  directions: Marks,
  falls: Marks,
  targets: Marks,
  holding: Marks,
  switching: Marks,
  closing: Marks,
  open_until: Int,
}

pub fn Survey.new(sentence: Sentence) -> Survey {
  size = sentence.terms.size
  holding = Marks(size, at => means_hold(sentence.word(at)))
  vent_fences = Marks(size, at => ends_vent_search(sentence.word(at)))
  Survey {
    has_both_scales: mentions_both_scales(sentence),
    has_use_for_time: holding.has_any_in(0, size)
      or any at in 0..size { sentence.is_temperature(at) },
    timed_until: timed_until(sentence),
    restated_cones: restated_cones(sentence),
    clause_ends: Marks(size, at => sentence.ends_clause(at)),
    negation_fences: Marks(
      size,
      at => is_negation(sentence.word(at)) or sentence.word(at) is "," | ")" | "then",
    ),
    directions: Marks(size, at => direction_of(sentence.word(at)) is not none),
    falls: Marks(
      size,
      at => speaks_of_fall(sentence.word(at), :hinted) and not sentence.follows_article(at),
    ),
    targets: Marks(size, at => sentence.is_temperature(at) and sentence.cue(at) == "to"),
    holding,
    switching: Marks(size, at => means_switch(sentence.word(at))),
    closing: Marks(size, at => sentence.word(at) is "closed" | "shut"),
    open_until: open_until(sentence, vent_fences),
    vent_fences,
  }
}

// A table's heading, which has the word "rate" or "ramp" and no numbers, needs no time. Nor does
// "holds are in hours".
fn timed_until(sentence: Sentence) -> Int {
  terms = sentence.terms
  is_heading = terms.any(it => it.text is "rate" | "ramp") and terms.all(it => it.quantity is none)
  has_time = terms.any(it => it.quantity?.unit is some(:minutes))
  if is_heading or has_time or hold_unit_stated(sentence) is not none { return terms.size }
  Marks(terms.size, at => sentence.is_bare_hold(at)).last_before(terms.size)
}

// As in "1280, which is cone 10".
fn restated_cones(sentence: Sentence) -> List<Quantity> {
  amounts = sentence.terms.filter_map(it => it.quantity)
  var cones = List<Quantity>()
  for amount in amounts {
    if amount.unit == :cone and not cones.has(amount) { cones.push(amount) }
  }

  cones.filter(cone => amounts.any(it => it.unit is :bare | :degrees and it.reaches(cone)))
}

// Gives the position before which the kiln is still to be opened. In "before opening, wait a day",
// that's the whole sentence.
fn open_until(sentence: Sentence, vent_fences: Marks) -> Int {
  var until = 0
  for at in 0..sentence.terms.size {
    if not opens_kiln(sentence, vent_fences, at) { continue }
    if sentence.word(at - 1) == "before" { return sentence.terms.size }
    until = at
  }

  until
}

pub fn Survey.is_negated(self, sentence: Sentence, at: Int) -> Bool {
  is_negation(sentence.word(@negation_fences.last_before(at)))
}

// Gives the start and the end of the terms around `at`, as far as a comma, "and" or "then".
pub fn Survey.clause(self, at: Int) -> (Int, Int) {
  (@clause_ends.last_before(at) + 1, @clause_ends.first_from(at))
}

pub fn Survey.clause_has(self, at: Int, wanted: Marks) -> Bool {
  (start, end) = @clause(at)
  wanted.has_any_in(start, end)
}

// Gives the word for a hold that's nearest to a time in its clause, or else "".
pub fn Survey.hold_verb(self, sentence: Sentence, at: Int) -> Text {
  (start, end) = @clause(at)
  nearby = [@holding.last_before(at), @holding.first_from(at)].filter(it => start <= it < end)
  sentence.word(nearby.min_by(it => (it - at).abs()) else -1)
}

// Gives the way that the last verb in a target's clause says to go.
pub fn Survey.direction_to(self, sentence: Sentence, at: Int) -> Direction? {
  verb = @directions.last_before(at)
  if verb < @clause(at).0 or @targets.has_any_in(verb, at) { return none }
  if is_the_heat(sentence, verb) { none } else { plain_direction_of(sentence.word(verb)) }
}

// A phrase is a term of the notes, with what it was read to mean. phrasing.stet finds them.
import ../rules/scales { Scale }
import ./directions { Direction }
import ./estimates { Estimate }
import ./quantities { Tag, Term, Unit }
import ./remarks { Reason, Remark }
import ./speeds { Reach }
import ./tokens { Span, flexible_tag, protected_tag }

// Controllers take this rate to mean as fast as possible.
pub const full_speed_rate = 9999.0

// These are "to 1100", "at 1100", "from 1100" and "down 50".
pub type Goal = to(F64) | at(F64) | from(F64) | change(F64)
pub type Tempo = full | per_hour(F64) | over(F64)

// A `cone` is one that's only mentioned, in °F. A `lost_hold` is left out, but still ends its step.
pub type Meaning =
  | goal(Goal)
  | tempo(Tempo)
  | hold(F64)
  | lost_hold
  | cone(F64)
  | scale
  | move
  | slowly
  | pause
  | nothing

// The word that would have made a phrase plain: "to" for a target, "by" for a change, and for a
// hold "for" or a word for holding. A table's cell needs none.
pub type Keyword = to | by | hold

// "Cone 6" and "room temperature" are named, and their scale says nothing about the notes' own. A
// goal may have an `estimate` of the time that it takes to get there, and the `direction` that its
// verb gives. A phrase `has_rates_scale` if its scale is written on a rate, or on the heading of
// the rates beside it.
pub data Phrase {
  meaning: Meaning,
  scale: Scale?,
  is_named: Bool,
  reason: Reason?,
  span: Span,
  tag: Tag,
  estimate: Estimate? = none,
  lacks: Keyword? = none,
  has_rates_scale: Bool = false,
  reach: Reach = :either,
  direction: Direction? = none,
}

pub fn Phrase.remark(self, reason: Reason) -> Remark { Remark { reason, span: @span } }

// A meaning, and anything that the potter should be told about it.
pub type Verdict = (Meaning, Reason?)

pub fn phrase_of(term: Term, verdict: Verdict, scale: Scale? = none) -> Phrase {
  (meaning, reason) = verdict
  is_tag = term.text == protected_tag or term.text == flexible_tag
  as_range: Reason? = if term.quantity?.is_range == true { :range } else { none }
  Phrase {
    meaning,
    scale,
    is_named: term.text is "cone" | "room",
    has_rates_scale: term.quantity?.unit == Unit.per_hour or meaning is :tempo(_),
    reason: if is_tag { :stray_tag } else if reason is none { as_range } else { reason },
    span: term.span,
    tag: term.tag,
  }
}

pub fn rate_of(amount: F64) -> Meaning {
  :tempo(if amount == full_speed_rate { :full } else { :per_hour(amount) })
}

pub fn hourly_rate_of(term: Term, amount: F64, guess: Reason? = none) -> Verdict {
  (rate_of(amount), if term.may_be_numbered { :may_be_numbered } else { guess })
}

// Finds a title, such as "Fire to cone 10", which reads as a first step but only says where the
// schedule under it goes.
import ../rules/scales { Scale, Temperature }
import ./drafts { Draft, drafts_in }
import ./notes { Reader, most_steps }
import ./phrases { Phrase }
import ./quantities { Term }
import ./sentence { Sentence }
import ./speeds { ends_step }
import ./vocabulary { direction_of, means_cooling }

// This is 50°F, in ticks.
const closeness = 50 * Scale.fahrenheit.ticks

// A first step that has no speed or hold. `later` has the targets of the notes without it, which
// may begin with a rise, as in "preheat 200F".
data Opener { goal: Phrase, target: Temperature, later: List<Temperature>, is_before_rise: Bool }

// `start` is a reader that has read nothing yet.
pub fn with_titles_left_out(phrases: [Phrase], terms: [Term], start: Reader) -> List<Phrase> {
  notes = Sentence { terms }
  openers = openers_in(phrases, notes, start)
  count = count_titles(openers)
  var left_out = Set<Int>()
  for title in openers[..count] {
    _ = left_out.add(title.goal.span.start)
    for it in terms[notes.position_of(title.goal.span)].restatements {
      _ = left_out.add(it.span.start)
    }
  }

  phrases.map(it => if left_out.has(it.span.start) {
    Phrase { ..it, meaning: :nothing, reason: :title }
  } else {
    it
  })
}

// Notes may have more than one title. One that's cooler than the title under it still counts if
// it's the peak itself.
fn count_titles(openers: [Opener]) -> Int {
  for count in reverse 1..=openers.size {
    last = openers[count - 1]
    if last.is_title()
        and openers[..count - 1].all(it => it.is_title() or it.is_peak_of(last.later)) {
      return count
    }
  }

  0
}

fn Opener.is_title(self) -> Bool {
  next = @later.first() else return false
  if not @is_as_hot_as(next) { return false }
  if not @is_before_rise { return @later.any(it => @is_close_to(it)) }

  // A rise may as well go on from this step, so here it has to be the peak that comes close.
  @later[1..].max_by(it => it.ticks()) is some(peak) and @is_close_to(peak)
}

fn Opener.is_peak_of(self, targets: [Temperature]) -> Bool {
  peak = targets.max_by(it => it.ticks()) else return false
  (peak.ticks() - @target.ticks()).abs() < @target.scale.ticks
}

// Cone 6 is 1222.2°C, which in whole degrees is no hotter than 1222°C.
fn Opener.is_as_hot_as(self, other: Temperature) -> Bool {
  other.rounded_down_to(@target.scale).degrees <= @target.degrees
}

fn Opener.is_close_to(self, other: Temperature) -> Bool {
  (other.ticks() - @target.ticks()).abs() <= closeness
}

// Takes away the first step for as long as it could be a title. What's left is grouped and read
// afresh, since a first step has rules of its own.
fn openers_in(phrases: [Phrase], notes: Sentence, start: Reader) -> List<Opener> {
  var openers = List<Opener>()

  // With so many steps, the notes are a mistake either way.
  if phrases.count(it => it.meaning is :goal(:to(_) | :at(_) | :change(_))) > 2 * most_steps {
    return openers
  }

  var rest = phrases.filter(it => it.meaning != :nothing)
  while drafts_in(rest).first_where(has_goal) is some(first) {
    goal = goal_of(first)
    target = start.targets_of([goal]).first() else break
    rest.retain(it => it.span != goal.span)
    drafts = drafts_in(rest)
    if not is_bare(first, drafts, notes, start) { break }

    next = drafts.first_where(has_goal) else break
    goes_on_from_it = next.origin is some(it) and start.targets_of([it]).has(target)
    if goes_on_from_it { break }

    is_before_rise = is_rise(next)
    if is_before_rise and start.targets_of([goal_of(next)]).is_empty() { break }
    onward = drafts.first_where(it => has_goal(it) and not is_rise(it))
    if onward is some(it) and says_to_cool(it, goal, notes) { break }
    openers.push(Opener { goal, target, later: start.targets_of(rest), is_before_rise })
  }

  openers
}

// Says whether the step has no speed, hold or "from" of its own. `others` are the drafts that the
// notes give without its temperature.
fn is_bare(step: Draft, others: [Draft], notes: Sentence, start: Reader) -> Bool {
  next_at = others.find_where(has_goal) else return false
  (goal, next) = (goal_of(step), others[next_at])
  loose_holds =
    others[..next_at].filter_map(it => it.hold).filter(it => it.span.start > goal.span.start)
  for part in [step.origin, step.tempo, step.hold].filter_map(it => it) + loose_holds {
    is_later = are_parted(goal, part, notes) or line_of(notes, part) > line_of(notes, goal)
    is_own = match part.meaning {
      :hold(minutes) if minutes == 0.0 => false
      :goal(_) => not is_later and not start.targets_of([part]).is_empty()
      :tempo(:full) if is_later and is_adjective(part, notes) => false
      // The rate in "At 100C/hr, heat to 600C" is its own sentence's.
      else => not is_later
        or not [next.tempo, next.hold].any(it => it?.span == part.span)
        or are_parted(part, goal_of(next), notes)
    }

    if is_own { return false }
  }

  true
}

// Says whether "then" or the end of a sentence comes between two phrases.
fn are_parted(first: Phrase, second: Phrase, notes: Sentence) -> Bool {
  any at in notes.position_of(first.span)..notes.position_of(second.span) { ends_step(notes, at) }
}

// As in "Full schedule:".
fn is_adjective(speed: Phrase, notes: Sentence) -> Bool {
  notes.word(notes.position_of(speed.span) + 1) is "schedule" | "firing" | "program" | "glaze"
}

// The last word for a direction decides, in the step's own sentence and after the step `before`.
fn says_to_cool(step: Draft, before: Phrase, notes: Sentence) -> Bool {
  goal = goal_of(step)
  if goal.meaning is :goal(:change(_)) { return true }
  last = if step.tempo is some(it) and it.span.start > goal.span.start { it } else { goal }
  for at in reverse notes.position_of(before.span) + 1..=notes.position_of(last.span) {
    word = notes.word(at)
    if at < notes.position_of(goal.span) and (word == "." or notes.terms[at].may_end_sentence) {
      break
    }

    if means_cooling(word) { return true }
    if direction_of(word) is not none and not notes.is_the_heat(at) { break }
  }

  false
}

fn has_goal(draft: Draft) -> Bool { draft.goal is not none }
fn goal_of(draft: Draft) -> Phrase { draft.goal else panic("the draft has a goal") }
fn is_rise(draft: Draft) -> Bool { draft.goal?.meaning is some(:goal(:change(it))) and it > 0.0 }

fn line_of(notes: Sentence, phrase: Phrase) -> Int {
  notes.terms[notes.position_of(phrase.span)].place.line
}

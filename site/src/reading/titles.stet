// Finds a title, such as "Fire to cone 10", which reads as a first step but only says where the
// schedule under it goes.
import ../rules/scales { Scale, Temperature }
import ./directions { Direction, direction_of, speaks_of_fall }
import ./drafts { Draft, drafts_in }
import ./heat { is_the_heat }
import ./notes { Reader, most_steps, red_heat }
import ./phrases { Phrase }
import ./quantities { Term }
import ./sentence { Sentence }
import ./speeds { ends_step }
import ./vocabulary { means_switch }

// This is 50°F, in ticks.
const closeness = 50 * Scale.fahrenheit.ticks

// A first step that has no speed or hold. `later` has the targets of the notes without it, which
// may begin with a rise, as in "preheat 200F". It `is_unsure` if a speed or a word for cooling
// stands alone after it, and could be read either way.
data Opener {
  goal: Phrase,
  target: Temperature,
  later: List<Temperature>,
  is_before_rise: Bool,
  is_unsure: Bool,
}

// `start` is a reader that has read nothing yet.
pub fn with_titles_left_out(phrases: [Phrase], terms: [Term], start: Reader) -> List<Phrase> {
  notes = Sentence { terms }
  openers = openers_in(phrases, notes, start)
  count = count_titles(openers)
  var left_out = Set<Int>()
  for title in openers[..count] {
    _ = left_out.add(title.goal.span.start)
    for it in terms[notes.position_of(title.goal.span)].restatements {
      _ = left_out.add(it.span.start)
    }
  }

  phrases.map(it => if left_out.has(it.span.start) {
    Phrase { ..it, meaning: :nothing, reason: :title }
  } else {
    it
  })
}

// Notes may have more than one title. One that's cooler than the title under it still counts if
// it's the peak itself.
fn count_titles(openers: [Opener]) -> Int {
  for count in reverse 1..=openers.size {
    last = openers[count - 1]
    if last.is_title()
        and openers[..count - 1].all(it => it.is_title() or it.is_peak_of(last.later)) {
      return count
    }
  }

  0
}

fn Opener.is_title(self) -> Bool {
  next = @later.first() else return false
  if not @is_as_hot_as(next) { return false }
  if @is_unsure and not @is_peak_of(@later) { return false }
  if not @is_before_rise { return @later.any(it => @is_close_to(it)) }

  // A rise may as well go on from this step, so here it has to be the peak that comes close.
  @later[1..].max_by(it => it.ticks()) is some(peak) and @is_close_to(peak)
}

fn Opener.is_peak_of(self, targets: [Temperature]) -> Bool {
  peak = targets.max_by(it => it.ticks()) else return false
  (peak.ticks() - @target.ticks()).abs() < @target.scale.ticks
}

// Cone 6 is 1222.2°C, which in whole degrees is no hotter than 1222°C.
fn Opener.is_as_hot_as(self, other: Temperature) -> Bool {
  other.rounded_down_to(@target.scale).degrees <= @target.degrees
}

fn Opener.is_close_to(self, other: Temperature) -> Bool {
  (other.ticks() - @target.ticks()).abs() <= closeness
}

// Takes away the first step for as long as it could be a title. What's left is grouped and read
// afresh, since a first step has rules of its own.
fn openers_in(phrases: [Phrase], notes: Sentence, start: Reader) -> List<Opener> {
  var openers = List<Opener>()

  // With so many steps, the notes are a mistake either way.
  if phrases.count(it => it.meaning is :goal(:to(_) | :at(_) | :change(_))) > 2 * most_steps {
    return openers
  }

  var rest = phrases.filter(it => it.meaning != :nothing)
  loop {
    before = drafts_in(rest)
    goal = before.filter_map(it => it.goal).first() else break
    rest.retain(it => it.span != goal.span)
    openers.push(
      opener_from(Trial { before, after: drafts_in(rest), rest }, notes, start) else break
    )
  }

  openers
}

// The drafts `before` the first step's temperature was taken away, and `after`. `rest` has the
// phrases that are left.
data Trial { before: List<Draft>, after: List<Draft>, rest: [Phrase] }

fn opener_from(trial: Trial, notes: Sentence, start: Reader) -> Opener? {
  step = try trial.before.first_where(has_goal)
  next = try trial.after.first_where(has_goal)
  goal = goal_of(step)
  target = try start.targets_of([goal]).first()
  if trial.has_own_hold(notes) { return none }

  // As in "from 600, fire to 1280", and "go to 600. From 600, go to 1280".
  if step.origin is some(it) and not is_apart(goal, it, notes) and is_step(it, start) {
    return none
  }

  if next.origin is some(it) and start.targets_of([it]).has(target) { return none }

  var is_unsure = false
  if step.tempo is some(speed) and not is_of_next_sentence(speed, goal, next, notes) {
    passes_on = is_apart(goal, speed, notes)
      and (next.tempo?.span == speed.span or step.is_full_speed())
      and trial.after.count(is_stray_speed) <= trial.before.count(is_stray_speed)
    if not passes_on and not is_adjective(speed, goal, notes) { return none }
    is_unsure = not is_adjective(speed, goal, notes)
  }

  if is_rise(next) and not is_step(goal_of(next), start) { return none }
  later = start.targets_of(trial.rest)
  if trial.after.first_where(it => has_goal(it) and not is_rise(it)) is some(onward) {
    if says_to_cool(onward, goal, notes) { return none }
    is_hot = later.first() is some(it) and it.to(:celsius).degrees >= red_heat
    if is_hot and follows_cooling(onward, goal, notes) { is_unsure = true }
  }

  Opener { goal, target, later, is_before_rise: is_rise(next), is_unsure }
}

// Says whether any hold would be run at the first step's temperature. A kiln isn't candled there.
fn Trial.has_own_hold(self, notes: Sentence) -> Bool {
  first = @before.find_where(has_goal) else return false
  next = @after.first_where(has_goal) else return false
  goal = goal_of(@before[first])
  for at, draft in @before[first..] {
    if at > 0 and has_goal(draft) { break }
    hold = draft.hold else continue
    is_placed = at == 0 or (not draft.says_move and draft.tempo is none)
    is_candling =
      notes.terms[..notes.position_of(hold.span)].last_items(2).any(it => it.text == "candle")
    is_anothers =
      is_of_next_sentence(hold, goal, next, notes) or (is_candling and is_apart(goal, hold, notes))
    if is_placed and hold.meaning != :hold(0.0) and not is_anothers { return true }
  }

  false
}

// This finds the rate of "Fire to 1280C. At 100C/hr, heat to 600C".
fn is_of_next_sentence(part: Phrase, goal: Phrase, next: Draft, notes: Sentence) -> Bool {
  is_apart(goal, part, notes)
    and [next.tempo, next.hold].any(it => it?.span == part.span)
    and not is_parted(part, goal_of(next), notes)
}

// As in "Fire to 1280C. Full schedule:".
fn is_adjective(speed: Phrase, goal: Phrase, notes: Sentence) -> Bool {
  speed.meaning == :tempo(:full)
    and is_apart(goal, speed, notes)
    and notes.word(notes.position_of(speed.span) + 1) is "schedule" | "firing" | "program" | "glaze"
}

// Says whether the second phrase is on a later line than the first, or is parted from it.
fn is_apart(first: Phrase, second: Phrase, notes: Sentence) -> Bool {
  (one, other) = (notes.position_of(first.span), notes.position_of(second.span))
  notes.terms[other].place.line > notes.terms[one].place.line or is_parted(first, second, notes)
}

// Says whether "then" or the end of a sentence comes between two phrases.
fn is_parted(first: Phrase, second: Phrase, notes: Sentence) -> Bool {
  any at in notes.position_of(first.span)..notes.position_of(second.span) { ends_step(notes, at) }
}

// The last word for a direction decides, in the step's own sentence and after the step `before`.
fn says_to_cool(step: Draft, before: Phrase, notes: Sentence) -> Bool {
  goal = goal_of(step)
  goal_at = notes.position_of(goal.span)
  if goal.meaning is :goal(:change(_)) { return true }
  if notes.word(goal_at + 1) == "after" and is_cooling(notes, goal_at + 2) { return true }

  start = notes.terms[..goal_at].find_last_where(it => it.text == "." or it.may_end_sentence) else 0
  end = if step.tempo is some(it) { max(notes.position_of(it.span), goal_at) } else { goal_at }
  ends_cooling(notes, max(start, notes.position_of(before.span)), end)
}

// As in "Let it cool. At 1100, hold 2 hours", where the step has no rate to go by.
fn follows_cooling(step: Draft, before: Phrase, notes: Sentence) -> Bool {
  goal = goal_of(step)
  has_own_speed = step.tempo is some(it) and not is_parted(it, goal, notes)
  not has_own_speed
    and ends_cooling(notes, notes.position_of(before.span), notes.position_of(goal.span))
}

// Says whether the last word for a direction, after `start` and up to `end`, is one for cooling.
fn ends_cooling(notes: Sentence, start: Int, end: Int) -> Bool {
  for at in reverse start + 1..=end {
    if is_cooling(notes, at) { return true }
    if direction_of(notes.word(at)) == Direction.up and not is_the_heat(notes, at) { break }
  }

  false
}

// "A cool kiln", "the lid down" and "lower the lid" aren't about where the heat goes.
fn is_cooling(notes: Sentence, at: Int) -> Bool {
  (before, word) = (notes.word(at - 1), notes.word(at))
  is_of_thing = before == "lid"
    or notes.word(at + 2) == "lid"
    or (before == "a" and notes.word(at + 1) == "kiln")
  is_off = word == "off" and (means_switch(before) or before == "kiln")
  (speaks_of_fall(word, :shown) or is_off) and not is_of_thing
}

fn is_step(goal: Phrase, start: Reader) -> Bool { not start.targets_of([goal]).is_empty() }

fn is_stray_speed(draft: Draft) -> Bool {
  draft.goal is none and draft.tempo is not none and not draft.is_full_speed()
}

fn has_goal(draft: Draft) -> Bool { draft.goal is not none }
fn goal_of(draft: Draft) -> Phrase { draft.goal else panic("the draft has a goal") }
fn is_rise(draft: Draft) -> Bool { draft.goal?.meaning is some(:goal(:change(it))) and it > 0.0 }

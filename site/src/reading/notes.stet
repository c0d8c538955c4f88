// Reads a potter's notes as a list of steps.
import ../rules/scales { Rate, Scale, Temperature }
import ../rules/steps { Minutes, Pace, Step, peak_of }
import ./changes { Exact }
import ./drafts { Draft, drafts_in, is_kept, is_made_of }
import ./fidelity {
  could_be_in, gives_hold, gives_pace, gives_target, has_mistake, is_heeded, is_to_be_protected,
  is_warned_if_long, is_warned_if_risky, is_written, times,
}
import ./hazards { with_hazards_marked }
import ./joining { with_minutes_joined }
import ./noted { NotedStep, Source, steps_of }
import ./phrases { Phrase }
import ./phrasing { phrases_in }
import ./quantities { Quantity, Tag, is_warm_room, terms_in }
import ./remarks { Reason, Remark, Severity }
import ./scaling { Scaling, first_scaling }
import ./titles { with_titles_left_out }
import ./tokens { Span, flexible_tag, protected_tag, tokens_in }

part proofs/notes

// Fitting is redone at each key press, and its work grows faster than the number of steps.
pub const most_steps = 60
const fastest_rate = 9999

// Few schedules drop from red heat to cold in one step. These are in Celsius.
pub const red_heat = 600
const cold = 400

pub type Reading {
  pub readonly noted: List<NotedStep>,
  pub readonly phrases: List<Phrase>,
  pub readonly remarks: List<Remark>,
}
  claim every i, it in @noted { it.step.is_protected == is_to_be_protected(@noted, i) }

  // Unless a mistake stops the conversion, the steps say just what the phrases do.
  claim has_mistake(@remarks) or every i in 0..@noted.size { is_written(@noted, i, @phrases) }
  claim has_mistake(@remarks) or every it in @phrases { is_heeded(it, @noted, @remarks) }
  claim has_mistake(@remarks) or @noted.size <= most_steps

  // The kiln is never held for more than 12 hours without a warning.
  claim has_mistake(@remarks) or every it in @phrases { is_warned_if_long(it, @remarks) }

  // Nor does it go back to the peak, stay there over an hour, or go from one hold straight into
  // another.
  claim every i in 0..@noted.size { is_warned_if_risky(@noted, i, @remarks) }

// `last_read` is the last temperature, before it was rounded down. `final_goal` is where the notes
// have their last.
pub type Reader {
  scaling: Scaling,
  final_goal: Span?,
  noted: List<NotedStep> = [],
  has_ended: Bool = false,
  last_read: Exact? = none,
  timing_estimates: Set<Span> = Set(),
  remarks: List<Remark> = [],
}

pub fn read_notes(notes: Str) -> Reading {
  terms = with_minutes_joined(terms_in(tokens_in(notes)))
  written = phrases_in(terms)
  (scaling, guess) = first_scaling(written)
  final_goal = written.last_where(it => it.meaning is :goal(_))?.span
  var reader = Reader { scaling, final_goal }
  if guess is some(remark) { reader.remarks.push(remark) }
  phrases = with_titles_left_out(written, terms, reader)
  reader.add_all(phrases)
  spec read = reader
  reader.noted = with_holds_protected(reader.noted)
  reader.remark_on_cones(phrases)
  spec locked = reader.noted
  remarks = phrases.filter_map(it => reader.remark_for(it)) + reader.remarks
  by_severity = with_hazards_marked(remarks, reader.noted, phrases)
    .sorted_by(it => (Int(it.reason.severity), it.span.start))

  // Locking the holds and sorting the remarks loses nothing.
  prove every it in read.remarks { by_severity.has(it) }
  prove every i in 0..locked.size {
    if is_written(read.noted, i, phrases) { is_written(locked, i, phrases) }
  }

  prove every it in phrases {
    if is_heeded(it, read.noted, read.remarks) { is_heeded(it, locked, by_severity) }
  }

  Reading {
    noted: reader.noted,
    phrases: phrases.sorted_by(it => it.span.start),
    remarks: by_severity,
  }
}

pub fn Reading.steps(self) -> List<Step> { steps_of(@noted) }

pub fn Reading.is_usable(self) -> Bool {
  claim result == (@noted.size > 0 and not has_mistake(@remarks))

  not @noted.is_empty() and @remarks.all(it => it.reason.severity != :mistake)
}

// The choice is written into the notes, so that it stays with its hold however they're edited.
pub fn with_protection(notes: Str, tag: Tag, is_protected: Bool) -> Text {
  space = if tag.is_protected is none { " " } else { "" }
  word = if is_protected { protected_tag } else { flexible_tag }
  "{notes[..tag.span.start]}{space}{word}{notes[tag.span.end..]}"
}

// Gives the temperatures that the phrases would go to, if they were all that the notes said.
pub fn Reader.targets_of(self, phrases: [Phrase]) -> List<Temperature> {
  var trial = Reader { ..self, noted: [] }
  trial.add_all(phrases)
  trial.noted.map(it => it.step.target)
}

fn Reader.add_all(edit self, phrases: [Phrase]) {
  proved require @noted.is_empty()
  claim @is_sound(phrases)
  claim has_mistake(@remarks) or every it in phrases { is_heeded(it, @noted, @remarks) }

  drafts = drafts_in(phrases)
  for at, draft in drafts {
    // Nothing has been invented so far, and nothing lost.
    invariant @is_sound(phrases)
    invariant every done in drafts[..at] { @has_heeded(done) }

    @add(draft)
  }
}

fn Reader.add(edit self, draft: Draft) {
  proved require @is_within_bounds()
  claim @follows(old self, draft) and @has_heeded(draft)

  stated = @scaling.begin_step(draft)
  if draft.origin is some(origin) { @set_out_from(origin) }
  goal = draft.goal else return @add_without_goal(draft)
  scale_doubt = @heed_scale(goal)
  target = @temperature(goal) else return
  (pace, mistake) = pace_of(draft.tempo, stated else @scaling.current)
  if mistake is some(remark) { @remarks.push(remark) }

  // "Cool naturally to room temperature" is just the end of the firing, unless another follows.
  if target.degrees == target.scale.room and pace == :full {
    if not @noted.is_empty() and goal.span != @final_goal {
      @remark(:second_firing, goal)
      return @push(Step { target, pace }, draft.hold, goal)
    }

    @has_ended = true
    if draft.hold is some(hold) and hold.meaning != :hold(0.0) { @remark(:no_temperature, hold) }
    return
  }

  // A switch of scale explains an odd move, unless the pace is wrong as well.
  if scale_doubt != Reason.switched_scale or mistake is not none { @remark_on_move(goal, target) }
  if draft.tempo is none and @estimated_pace(goal, target) is some(estimated) {
    return @push(Step { target, pace: estimated }, draft.hold, goal)
  }

  lacks_rate = draft.tempo is none or (draft.says_slowly and pace == :full)
  if lacks_rate and target.ticks() != @position().ticks() {
    @remark(if draft.says_slowly or @is_new_high(target) { :vague_speed } else { :no_speed }, goal)
  }

  @push(Step { target, pace }, draft.hold, goal)
}

// A target that's on the wrong side of the kiln, or far below it, has most likely been misread.
fn Reader.remark_on_move(edit self, goal: Phrase, target: Temperature) {
  claim @has_only_remarked(old self)

  last = @noted.last()?.step else return
  (from, to) = (last.target.to(:celsius).degrees, target.to(:celsius).degrees)
  if goal.direction is some(direction) and to != from and (direction == :up) != (to > from) {
    @remark(:wrong_way, goal)
  } else if goal.lacks is some(:to) and from >= red_heat and to <= cold {
    @remark(:may_be_change, goal)
  }
}

// "From 1100" needs a step of its own if the kiln is somewhere else. At the start, it's the room.
fn Reader.set_out_from(edit self, origin: Phrase) {
  proved require @is_within_bounds()
  claim @follows(old self, Draft { origin })

  _ = @heed_scale(origin)
  target = @temperature(origin) else return
  is_the_room = @noted.is_empty() and is_warm_room(F64(target.degrees), target.scale)
  if is_the_room or target == @position().to(target.scale) { return }
  @remark(if @is_new_high(target) { :vague_speed } else { :no_speed }, origin)
  @push(Step { target, pace: :full }, none, origin)
}

// A hold by itself stays where the kiln is. After a move to nowhere, that would be the wrong place.
// It only adds to another hold if a word calls it one.
fn Reader.add_without_goal(edit self, draft: Draft) {
  proved require @is_within_bounds() and draft.goal is none
  claim @follows(old self, draft) and @has_heeded(draft)

  if draft.tempo is some(tempo) and not draft.is_full_speed() { @remark(:no_temperature, tempo) }
  hold = draft.hold else return
  if @noted.is_empty() or @has_ended or draft.says_move or draft.tempo is not none {
    @remark(:no_temperature, hold)
  } else if hold.lacks is some(:hold) and @noted.last()?.step.hold != 0 {
    @remark(:second_time, hold)
  } else {
    @push(Step { target: @position(), pace: :full }, hold, hold)
  }
}

fn Reader.push(edit self, step: Step, hold: Phrase?, source: Phrase) {
  minutes = if hold is some(it) and it.meaning is :hold(amount) { @minutes(amount, it) } else { 0 }
  if @noted.size == most_steps { @remark(:too_many_steps, source) }
  @has_ended = false
  @noted.push(NotedStep {
    step: Step { ..step, hold: minutes },
    tag: if minutes > 0 { hold?.tag } else { none },
    source: Source { target: source.span, hold: hold?.span else source.span },
  })
}

// Unless a tag says otherwise, the holds from the peak onward are protected, since the glaze melts
// and its crystals grow in those.
fn with_holds_protected(noted: [NotedStep]) -> List<NotedStep> {
  claim result.size == noted.size
  claim every i, it in noted {
    result[i]
      == NotedStep { ..it, step: Step { ..it.step, is_protected: is_to_be_protected(noted, i) } }
  }

  if noted.is_empty() { return [] }
  peak = peak_of(steps_of(noted)).ticks()
  first_peak =
    noted.find_where(it => it.step.target.ticks() == peak) else panic("a step is the peak")
  List.filled_by(noted.size, at => {
    is_protected = noted[at].tag is some(tag) and (tag.is_protected else (at >= first_peak))
    NotedStep { ..noted[at], step: Step { ..noted[at].step, is_protected } }
  })
}

// A cone that's only mentioned is left out, unless it's a title's and the firing goes there.
fn Reader.remark_on_cones(edit self, phrases: [Phrase]) {
  claim @has_only_remarked(old self)

  first_goal = phrases.find_where(it => it.meaning is :goal(_)) else 0
  peak = if @noted.is_empty() { @position() } else { peak_of(steps_of(@noted)) }
  top = Quantity { amount: F64(peak.degrees), unit: :degrees, scale: peak.scale }
  for index, phrase in phrases {
    :cone(amount) = phrase.meaning else continue
    is_title =
      index < first_goal and top.reaches(Quantity { amount, unit: :cone, scale: :fahrenheit })
    @remark(if is_title { :description } else { :unread }, phrase)
  }
}

// Points to any doubt about a goal's scale, and returns it.
fn Reader.heed_scale(edit self, goal: Phrase) -> Reason? {
  claim @has_only_remarked(old self)

  is_opening = @noted.is_empty() and goal.lacks is some(:by)
  doubt = @scaling.heed_goal(goal, goal.meaning is :goal(:change(_)) and not is_opening)
  if doubt is some(reason) { @remark(reason, goal) }
  doubt
}

// A fraction of a degree is dropped, so that reading can't raise the peak.
fn Reader.temperature(edit self, phrase: Phrase) -> Temperature? {
  claim @has_only_remarked(old self)
  claim if result is some(target) {
    gives_target(phrase, @noted.last()?.step.target, target)
  } else {
    has_mistake(@remarks)
  }

  // Going down by an amount never makes the kiln hotter.
  claim if result is some(target) and phrase.meaning is :goal(:change(amount)) and amount < 0.0 {
    target.ticks() <= @position().ticks()
  }

  :goal(goal) = phrase.meaning else panic("a draft's origin and goal are goals")
  scale = phrase.scale else @scaling.current
  found = match goal {
    // As the start of the first step, zero means from cold.
    :from(amount) if amount == 0.0 and @noted.is_empty() => outright(F64(scale.room), scale)
    :to(amount) | :at(amount) | :from(amount) => outright(amount, scale)
    // "Preheat 200" has no earlier step to change from.
    :change(amount) if @noted.is_empty() and phrase.lacks is some(:by) and amount >= 0.0 =>
      outright(amount, scale)
    :change(amount) => @exact_position().changed_by(amount, scale)
  }

  if found is none { @remark(:impossible_temperature, phrase) }
  @last_read = found
  found?.whole
}

fn outright(degrees: F64, scale: Scale) -> Exact? {
  Exact { whole: try Temperature.checked(try degrees.floor().to_int(), scale) }
}

// Gives a step's pace, and any mistake in it. `scale` is for a rate that has none.
fn pace_of(written: Phrase?, scale: Scale) -> (Pace, Remark?) {
  claim if written is some(phrase) and phrase.meaning is not :tempo(:full) {
    result.1?.reason.severity == Severity.mistake or gives_pace(phrase, result.0)
  } else {
    result.0 == :full
  }

  phrase = written else return (:full, none)
  :tempo(tempo) = phrase.meaning else panic("a draft's tempo is a tempo")
  match tempo {
    :full => (:full, none)
    :over(amount) if whole_minutes(amount) is some(minutes) => (:over(minutes), none)
    :over(_) => (:over(0), phrase.remark(:too_long))
    :per_hour(amount)
        if amount.round().to_int() is some(per_hour) and 1 <= per_hour <= fastest_rate => {
      (:rate(Rate { per_hour, scale: phrase.scale else scale }), none)
    }
    :per_hour(_) => (:full, phrase.remark(:impossible_rate))
  }
}

// In "fire to 1280 (cooling takes 12 hours)", the estimate isn't of this step.
fn Reader.estimated_pace(edit self, goal: Phrase, target: Temperature) -> Pace? {
  claim @has_only_remarked(old self)
  claim if result is some(pace) { has_mistake(@remarks) or times(goal, pace) }

  estimate = try goal.estimate
  is_falling = target.ticks() < @position().ticks()
  if estimate.direction is some(direction) and (direction == :down) != is_falling { return none }
  _ = @timing_estimates.add(estimate.span)
  :over(@minutes(estimate.minutes, Phrase { ..goal, span: estimate.span }))
}

fn Reader.minutes(edit self, amount: F64, phrase: Phrase) -> Minutes {
  if whole_minutes(amount) is some(minutes) { return minutes }
  @remark(:too_long, phrase)
  0
}

fn whole_minutes(amount: F64) -> Minutes? { Minutes.of(try amount.round().to_int()) }

fn Reader.remark_for(self, phrase: Phrase) -> Remark? {
  reason = try phrase.reason
  Remark {
    reason: if @timing_estimates.has(phrase.span) { :timed_by_estimate } else { reason },
    span: phrase.span,
  }
}

fn Reader.is_new_high(self, target: Temperature) -> Bool {
  @noted.all(it => it.step.target.ticks() < target.ticks())
}

fn Reader.position(self) -> Temperature {
  @noted.last()?.step.target
    else Temperature { degrees: @scaling.current.room, scale: @scaling.current }
}

fn Reader.exact_position(self) -> Exact {
  if @last_read is some(it) and it.whole == @position() { it } else { Exact { whole: @position() } }
}

fn Reader.remark(edit self, reason: Reason, phrase: Phrase) { @remarks.push(phrase.remark(reason)) }

// Keeps track of which scale the notes are in, as their steps are read in turn.
import ../rules/scales { Scale }
import ./drafts { Draft }
import ./phrases { Phrase }
import ./remarks { Reason, Remark }

// `current` is the scale that was named last, which goes for any number that has none. The rest are
// there to tell when that's in doubt. `stated` is the last that was named away from a number, and
// `statements` has those still to come, last first. `of_temperatures` is the last that a
// temperature named, unless the other has been stated since.
pub type Scaling {
  pub readonly current: Scale,
  stated: Scale? = none,
  statements: List<Phrase>,
  of_temperatures: Scale? = none,
}

// The notes begin in the first scale that they name. If there's none, the remark says it's a guess.
pub fn first_scaling(phrases: [Phrase]) -> (Scaling, Remark?) {
  statements = phrases.filter(it => it.meaning == :scale).reversed()
  worded = phrases.filter(it => not it.is_named)
  if worded.first_where(it => it.scale is not none) is some(first) and first.scale is some(named) {
    is_of_temperature =
      not first.has_rates_scale and first.meaning is not :scale | :goal(:change(_))
    of_temperatures = if is_of_temperature { first.scale } else { none }
    return (Scaling { current: named, statements, of_temperatures }, none)
  }

  if worded.first_where(is_too_hot_for_celsius) is some(hot) {
    return (Scaling { current: :fahrenheit, statements }, hot.remark(:fahrenheit))
  }

  guessed = worded.first_where(it => it.meaning is :goal(_) | :tempo(:per_hour(_)))
  (Scaling { current: :celsius, statements }, guessed.map(it => it.remark(:guessed_scale)))
}

fn is_too_hot_for_celsius(phrase: Phrase) -> Bool {
  phrase.meaning is :goal(:to(degrees) | :at(degrees)) and degrees > F64(Scale.celsius.hottest)
}

// Takes in the statements before a step, and the scale of its rate. Gives any stated scale that's
// still in force, which a rate with none keeps even if its temperature names the other.
pub fn Scaling.begin_step(edit self, draft: Draft) -> Scale? {
  if draft.start() is some(start) { @heed_statements(start) }
  if draft.tempo?.scale is some(named) { @current = named }
  if @stated == @current { @stated } else { none }
}

fn Scaling.heed_statements(edit self, before: Int) {
  while @statements.last() is some(next) and next.span.start < before {
    statement = @statements.pop() else panic("there's one to come")
    @stated = statement.scale
    @current = @stated else panic("a statement names a scale")
    if not statement.has_rates_scale and @of_temperatures != @stated { @of_temperatures = none }
  }
}

// Takes in a temperature or a change, and gives any doubt about its scale. The notes can't settle
// one that comes from a rate or a change, if the temperatures before it had the other.
pub fn Scaling.heed_goal(edit self, phrase: Phrase, is_change: Bool) -> Reason? {
  if phrase.scale is some(named) and not phrase.is_named { @current = named }
  if phrase.scale is none and @stated is some(stated) and stated != @current {
    @stated = none
    return :both_scales
  }

  if is_change or phrase.is_named { return none }
  if phrase.scale is not none and not phrase.has_rates_scale {
    @of_temperatures = phrase.scale
    return none
  }

  if @of_temperatures is some(named) and named != @current { :switched_scale } else { none }
}

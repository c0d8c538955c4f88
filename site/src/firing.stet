// Joins the reader to the rules, and states those rules in terms of the phrases that are marked in
// the notes.
import ./reading/fidelity { could_be_in, gives_hold, is_written }
import ./reading/noted { NotedStep }
import ./reading/notes { Reading }
import ./reading/phrases { Phrase }
import ./rules/controller { Controller }
import ./rules/conversion { Conversion, convert }
import ./rules/kiln { Kiln }
import ./rules/limit { Limit }
import ./rules/promises { at_most, holds_as, ticks_of }
import ./rules/scales { Scale }

pub fn conversion_for(
  reading: Reading,
  kiln: Kiln,
  controller: Controller,
  limit: Limit?,
) -> Conversion? {
  claim (result is not none) == reading.is_usable()
  claim if result is some(it) { it.written == reading.steps() }

  // No program sets the kiln above its limit.
  claim if result?.plan() is some(plan) and limit is some(most) {
    every program in plan.programs {
      every segment in program.segments {
        ticks_of(segment.target, controller.scale) <= most.ticks()
      }
    }
  }

  // Unless the notes raise the temperature by some amount, the kiln is never set above a
  // temperature that they name.
  claim if result?.plan() is some(plan) and not reading.phrases.any(is_raise) {
    every segment in plan.segments {
      is_named(ticks_of(segment.target, controller.scale), reading.phrases)
    }
  }

  // The kiln is set to within a degree of each target that's written with its scale, or hotter,
  // as far as its limit allows.
  claim if result?.plan() is some(plan) {
    every phrase in reading.phrases {
      if (phrase.meaning, phrase.scale) is (:goal(:to(degrees) | :at(degrees)), some(scale)) {
        any segment in plan.segments {
          degrees.floor().to_int() is some(whole)
            and ticks_of(segment.target + 1, controller.scale)
              > at_most(limit, ticks_of(whole, scale))
        }
      }
    }
  }

  // A protected hold has a segment, within a degree of its temperature, for the minutes written.
  claim if result?.plan() is some(plan) {
    every it in reading.noted {
      if it.step.is_protected {
        (any phrase in reading.phrases { gives_hold(phrase, it.step, it.tag) })
          and any segment in plan.segments { holds_as(segment, it.step, controller.scale) }
      }
    }
  }

  if not reading.is_usable() { return none }
  proof steps_are_named(reading.noted, reading.phrases, reading.noted.size)
  conversion = convert(reading.steps(), kiln, controller, limit)
  prove if conversion.plan() is some(plan) {
    every program in plan.programs {
      every segment in program.segments { plan.segments.has(segment) }
    }
  }

  conversion
}

spec fn is_raise(phrase: Phrase) -> Bool {
  phrase.meaning is :goal(:change(degrees)) and not degrees <= 0.0
}

// The room's temperature needs no phrase. "Preheat 200" reads as a change, but names 200.
spec fn is_named(ticks: Int, phrases: [Phrase]) -> Bool {
  ticks <= ticks_of(20, :celsius) or any phrase in phrases {
    any scale in Scale.all {
      could_be_in(phrase, scale)
        and degrees_in(phrase) is some(degrees)
        and ticks <= ticks_of(degrees, scale)
    }
  }
}

spec fn degrees_in(phrase: Phrase) -> Int? {
  match phrase.meaning {
    :goal(:to(degrees) | :at(degrees) | :from(degrees)) => degrees.floor().to_int()
    :goal(:change(degrees)) if phrase.lacks is some(:by) => degrees.floor().to_int()
    else => none
  }
}

proof fn steps_are_named(noted: [NotedStep], phrases: [Phrase], count: Int) {
  require 0 <= count <= noted.size
  require every i in 0..noted.size { is_written(noted, i, phrases) }
  claim if not phrases.any(is_raise) {
    every i in 0..count { is_named(noted[i].step.target.ticks(), phrases) }
  }

  if count > 0 { steps_are_named(noted, phrases, count - 1) }
}

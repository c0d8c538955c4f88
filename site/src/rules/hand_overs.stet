// What the potter has to know to start a program by hand.
import ./conversion { Plan }
import ./falls { window_for }
import ./places { first_index }
import ./prediction { Ability, total_minutes }

// The program before ends at `ends_at`, so many `minutes` after the first Start. The kiln then
// takes `window` minutes to fall to `start_by`.
pub data HandOver { minutes: F64, ends_at: Int, start_by: Int, window: Int }

pub fn hand_over_to(program: Int, plan: Plan, ability: Ability) -> HandOver {
  require 0 < program < plan.programs.size

  fall = first_index(plan, program)
  (ends_at, start_by) = (plan.segments[fall - 1].target, plan.segments[fall].target)
  HandOver {
    minutes: total_minutes(ability.predict(plan.segments[..fall])),
    ends_at,
    start_by,
    window: window_for(ends_at, start_by, ability),
  }
}

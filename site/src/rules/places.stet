// Finds things among a plan's programs. Programs and segments count from 0 here.
import ./conversion { Plan }

pub data Place { program: Int, segment: Int }

// Gives the index of a program's first segment, among all of the plan's.
pub fn first_index(plan: Plan, program: Int) -> Int {
  plan.programs[..program].sum(it => it.segments.size)
}

pub fn place_of(plan: Plan, index: Int) -> Place {
  program = program_for_step(plan, plan.segments[index].first_step)
  Place { program, segment: index - first_index(plan, program) }
}

// Steps that were lost at the end count as the last program's.
pub fn program_for_step(plan: Plan, step: Int) -> Int {
  plan.programs[1..].count(it => it.segments[0].first_step <= step)
}

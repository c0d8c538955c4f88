// Fits a firing into the programs that the potter can spare.
import ./appraisal { Appraiser }
import ./controller { Controller, Slots }
import ./cutting { Cutter }
import ./falls { is_fall }
import ./fitting { Anchors, ends_as, fit, holds_at, is_abridged, is_drawn_from }
import ./prediction { Ability }
import ./segments { Segment, can_be_keyed, is_in_order, protected_holds, steps_in }

part proofs/spreading

// Gives each program's segments, or none if the essential ones don't fit.
pub fn spread(
  merged: [Segment],
  peak: Int,
  controller: Controller,
  appraiser: Appraiser,
) -> List<List<Segment>>? {
  proved require not merged.is_empty() and is_in_order(merged)
  proved require can_be_keyed(merged, appraiser.fastest) and appraiser.wanted == merged
  claim if result is some(programs) {
    1 <= programs.size <= controller.programs
      and (every program in programs { 1 <= program.size <= controller.slots })
      and is_fitted_from(merged, in_turn(programs), peak, appraiser.fastest)
  }

  claim if merged.size <= controller.slots { result is some([only]) and only == merged }

  spec essential = merged.count(it => it.is_protected or it.target == peak)
  claim if essential <= controller.slots { result is not none }
  claim if controller.join == :linked or controller.programs == 1 {
    (result is none) == (essential > controller.all_slots())
  }

  claim if result is some(programs) and controller.join == :linked {
    in_turn(programs).size == min(merged.size, controller.all_slots())
      and every i in 0..programs.size - 1 { programs[i].size == controller.slots }
  }

  claim if result is some(programs) and controller.join == :by_hand {
    every i in 1..programs.size {
      meet_at_fall(programs[i - 1], programs[i], merged, appraiser.ability)
    }
  }

  claim if controller.join == :by_hand {
    is_best_cut(
      result,
      Cutter(merged, peak, controller.slots, appraiser.ability),
      controller.programs,
    )
  }

  match controller.join {
    :linked => {
      kept = try fit(merged, Anchors { peak }, controller.all_slots(), appraiser)
      fill_in_turn(kept, controller.slots)
    }
    :by_hand => {
      cutter = Cutter(merged, peak, controller.slots, appraiser.ability)
      prove cutter.is_way([], controller.programs) == (essential <= controller.slots)
      cuts = try cutter.best_cuts(controller.programs)
      programs = fit_each(cutter, cuts, appraiser)
      proof these_cuts_are_best(programs, cutter, cuts, controller.programs)
      programs
    }
  }
}

// All the programs' segments, in the order that they run.
pub spec fn in_turn(programs: [List<Segment>]) -> [Segment] { programs.flat_map(it => it) }

// The next program begins with a fall, just as it was merged, and the segment before that fall is
// the last of the program before.
pub spec fn meet_at_fall(
  before: [Segment],
  next: [Segment],
  merged: [Segment],
  ability: Ability,
) -> Bool {
  (some(last), some(first)) = (before.last(), next.first()) else return false
  any at in 1..merged.size {
    is_fall(merged, at, ability) and first == merged[at] and ends_as(merged[at - 1], last)
  }
}

// The programs follow a way to cut the firing that no other betters. There are none just if there's
// no way.
pub spec fn is_best_cut(found: [List<Segment>]?, cutter: Cutter, spare: Int) -> Bool {
  programs = found else return not any cuts: List<Int> { cutter.is_way(cuts, spare) }
  any cuts: List<Int> { follows_best(programs, cutter, cuts, spare) }
}

spec fn follows_best(programs: [List<Segment>], cutter: Cutter, cuts: [Int], spare: Int) -> Bool {
  cutter.is_way(cuts, spare)
    and programs.size == cuts.size + 1
    and (every i, program in programs { is_part(program, i, cutter, cuts) })
    and every other: List<Int> {
      not (cutter.is_way(other, spare) and cutter.is_better(other, cuts))
    }
}

spec fn is_fitted_from(wanted: [Segment], kept: [Segment], peak: Int, fastest: Int) -> Bool {
  protected_holds(kept) == protected_holds(wanted)
    and holds_at(peak, kept) == holds_at(peak, wanted)
    and kept.any(it => it.target == peak) == wanted.any(it => it.target == peak)
    and is_drawn_from(wanted, kept)
    and is_abridged(wanted, kept)
    and can_be_keyed(kept, fastest)
}

fn fill_in_turn(segments: [Segment], slots: Slots) -> List<List<Segment>> {
  claim in_turn(result) == segments
  claim (result.size - 1) * slots < segments.size <= result.size * slots
  claim every i, program in result {
    1 <= program.size <= slots and (program.size == slots or i == result.size - 1)
  }

  var programs = List<List<Segment>>()
  for part in segments.chunks(slots) { programs.push(part) }
  programs
}

// A later program's fall is never appraised, so it doesn't matter that the appraiser would have it
// set out from the room.
fn fit_each(cutter: Cutter, cuts: [Int], appraiser: Appraiser) -> List<List<Segment>> {
  proved require cutter.is_way(cuts, cuts.size + 1) and is_in_order(cutter.merged)
  proved require can_be_keyed(cutter.merged, appraiser.fastest)
    and appraiser.wanted == cutter.merged
  claim result.size == cuts.size + 1
  claim every i, program in result { is_part(program, i, cutter, cuts) }
  claim is_fitted_from(cutter.merged, in_turn(result), cutter.peak, appraiser.fastest)

  var programs = List<List<Segment>>()
  for program in 0..=cuts.size {
    spec done = if program == 0 { 0 } else { cutter.span(cuts, program - 1).1 }

    invariant programs.size == program
    invariant every i, it in programs { is_part(it, i, cutter, cuts) }
    invariant is_fitted_from(
      cutter.merged[..done],
      in_turn(programs),
      cutter.peak,
      appraiser.fastest,
    )
    invariant if 0 < program <= cuts.size {
      steps_in(in_turn(programs)) == cutter.merged[done].first_step
    }

    (start, end) = cutter.span(cuts, program)
    kept = fit(cutter.merged[start..end], cutter.anchors(start, end), cutter.slots, appraiser)
      else panic("the cuts leave room for the essential segments")
    proof fitted_parts_join(
      cutter.merged,
      start,
      end,
      in_turn(programs),
      kept,
      cutter.peak,
      appraiser.fastest,
    )
    programs.push(kept)
  }

  programs
}

// The program is as long as it can be, and has the segments beside its cuts.
spec fn is_part(program: [Segment], index: Int, cutter: Cutter, cuts: [Int]) -> Bool {
  (start, end) = cutter.span(cuts, index)
  program.size == min(end - start, cutter.slots)
    and (end - start > cutter.slots or program == cutter.merged[start..end])
    and (index == 0 or program[0] == cutter.merged[start])
    and (index == cuts.size or ends_as(cutter.merged[end - 1], program[program.size - 1]))
}

// The whole way from a schedule's steps to a controller's programs, and the rules that it keeps.
import ./appraisal { Appraiser }
import ./controller { Controller }
import ./cutting { Cutter }
import ./fitting { Anchors, is_abridged, is_essential }
import ./kiln { Kiln }
import ./limit {
  Limit, Lowering, holds_above, is_out_of_reach, kept_under, lower_steps, lowerings_in,
}
import ./merging { course_of, has_needs_of, keeps_speeds, merge_redundant }
import ./needs { Stop, slots_needed, stop_for }
import ./prediction { Ability }
import ./scales { Scale, Temperature, ticks_in }
import ./segments {
  Segment, Speed, can_be_keyed, from_steps, is_in_order, keeps_pace, protected_hold,
  protected_holds, steps_in,
}
import ./spreading { in_turn, is_best_cut, meet_at_fall, spread }
import ./steps { Step, peak_of, setting_for, unify_scales }

part proofs/conversion

// A finished program. Only this file can make one, and an entry card can't be made without one.
pub type Program { pub readonly segments: List<Segment>, pub readonly controller: Controller }
  claim 1 <= @segments.size <= @controller.slots
  claim can_be_keyed(@segments, @controller.panel.fastest)
  claim every segment in @segments {
    @controller.scale.room <= segment.target <= @controller.scale.hottest
  }

// A finished firing. `segments` has those of all its programs, in the order that they run.
pub type Plan {
  pub readonly programs: List<Program>,
  pub readonly segments: List<Segment>,
  pub readonly controller: Controller,
}
  claim 1 <= @programs.size <= @controller.programs
  claim every program in @programs { program.controller == @controller }
  claim @segments == @programs.flat_map(it => it.segments)

// A plan, or the first of these reasons why there's none.
pub type Outcome =
  | planned(Plan)
  // These steps have a protected hold, a degree or more above the limit.
  | too_hot(List<Step>)
  // The programs have fewer slots between them than the conversion's `fewest_slots`.
  | too_long
  // They would do if they were linked, but they can't be started by hand.
  | lacks_falls

// What each stage made, so that the page can show its working. `written` has the steps as they were
// read, and `unlimited` is what `rated` would be with no limit.
pub type Conversion {
  pub readonly written: List<Step>,
  pub readonly unified: List<Step>,
  pub readonly unlimited: List<Segment>,
  pub readonly limited: List<Step>,
  pub readonly lowered: List<Lowering>,
  pub readonly rated: List<Segment>,
  pub readonly merged: List<Segment>,
  pub readonly outcome: Outcome,
  pub readonly peak: Temperature,
  pub readonly fewest_slots: Int,
  pub readonly ability: Ability,
}
  // A plan has some of the merged segments, in their order.
  claim is_in_order(@merged)
  claim if @outcome is :planned(it) {
    is_in_order(it.segments) and is_abridged(@merged, it.segments)
  }

pub fn Conversion.plan(self) -> read Plan? {
  if @outcome is :planned(plan) { plan } else { none }
}

pub fn convert(written: [Step], kiln: Kiln, controller: Controller, limit: Limit?) -> Conversion {
  require not written.is_empty()

  // No program sets the kiln above its limit, whichever scale each is in.
  claim if result.plan() is some(it) and limit is some(most) {
    stays_within(most.ticks(), it.segments, controller.scale)
  }

  // A step is listed, with both temperatures, just if the limit changes its setting.
  claim tells_changes(result.lowered, written, result.rated, controller.scale)

  // A limit at or above the peak changes no step.
  claim follows(written, result.unlimited, controller, none)
  claim if at_most(limit, peak_of(written).ticks()) == peak_of(written).ticks() {
    result.rated == result.unlimited
      and result.lowered.is_empty()
      and result.outcome is not :too_hot(_)
  }

  // A protected hold can't be lowered, so one that's out of reach leaves no program.
  spec out_of_reach =
    written.filter(it => it.is_protected and is_out_of_reach(it.target, limit, controller.scale))
  spec is_allowed = out_of_reach.is_empty()
  claim if result.outcome is :too_hot(holds) {
    holds == out_of_reach and not is_allowed
  } else {
    is_allowed
  }

  // Any other refusal blames the falls just if linking the programs would have worked.
  claim if result.outcome is :too_long { result.fewest_slots > controller.all_slots() }
  claim if result.outcome is :lacks_falls { result.fewest_slots <= controller.all_slots() }

  // A finished program never exceeds the controller's segment count, and there are never more
  // programs than can be spared.
  claim if result.plan() is some(it) {
    it.controller == controller
      and it.programs.size <= controller.programs
      and every program in it.programs { program.segments.size <= controller.slots }
  }

  // Protected holds keep their order, their exact minutes and their temperature.
  claim if result.plan() is some(it) {
    protected_holds(it.segments) == holds_to_protect(written, controller.scale, limit)
  }

  claim if result.plan() is some(it) {
    every step in written {
      if step.is_protected {
        any segment in it.segments { holds_as(segment, step, controller.scale) }
      }
    }
  }

  // No stage raises the requested peak.
  spec requested = peak_of(written).ticks()
  claim every step in result.unified { step.target.ticks() <= requested }
  claim stays_within(requested, result.rated, controller.scale)
  claim stays_within(requested, result.merged, controller.scale)
  claim if result.plan() is some(it) { stays_within(requested, it.segments, controller.scale) }

  claim result.peak == peak_under(limit, written, controller.scale)

  // Nor is the glaze left unmelted: the program comes within a degree of that peak, or of the
  // limit.
  claim if result.plan() is some(it) {
    any segment in it.segments {
      ticks_of(segment.target + 1, controller.scale) > at_most(limit, requested)
    }
  }

  // Each step has its own temperature or the limit, and its own hold and speed, in the controller's
  // scale. Merging makes no difference to that firing.
  claim result.written == written and follows(written, result.rated, controller, limit)
  spec room = controller.scale.room
  claim course_of(result.merged, room) == course_of(result.rated, room)

  // A schedule that fits needs no compromise.
  claim result.merged.size <= written.size and steps_in(result.merged) == written.size
  claim if is_allowed and result.merged.size <= controller.slots {
    result.plan() is some(it) and it.programs.size == 1 and it.segments == result.merged
  }

  // A segment that needed no compromise has the speed that was written for each of its moves.
  claim if result.plan() is some(it) {
    every segment in it.segments {
      if result.merged.has(segment) { has_written_speed(segment, written, controller, limit) }
    }
  }

  // Unless it has to be started by hand, a schedule is only refused if its peak and its protected
  // holds don't fit.
  claim if is_allowed and (controller.join == :linked or controller.programs == 1) {
    (result.plan() is none) == (result.fewest_slots > controller.all_slots())
  }

  claim result.fewest_slots
    == result.merged.count(it => it.is_protected or it.target == result.peak.degrees)
  spec stops = stops_in(written, controller.scale, limit)
  claim result.fewest_slots == slots_needed(stops)

  // Linked programs are filled in turn, and lose no more segments than one long program would.
  claim if result.plan() is some(it) and controller.join == :linked {
    it.segments.size == min(result.merged.size, controller.all_slots())
      and every i in 0..it.programs.size - 1 { it.programs[i].segments.size == controller.slots }
  }

  // By hand, the kiln is only off where it would be falling by itself, and nothing is lost or
  // changed there.
  claim result.ability == Ability(kiln, controller.scale)
  claim if result.plan() is some(it) and controller.join == :by_hand {
    every i in 1..it.programs.size {
      meet_at_fall(
        it.programs[i - 1].segments,
        it.programs[i].segments,
        result.merged,
        result.ability,
      )
    }
  }

  // The cuts are the best, and the schedule is only refused if there's no way to cut it.
  spec cutter = Cutter(result.merged, result.peak.degrees, controller.slots, result.ability)
  claim if is_allowed and controller.join == :by_hand {
    is_best_cut(
      result.plan().map(plan => plan.programs.map(it => it.segments)),
      cutter,
      controller.programs,
    )
  }

  // So there's always a program if each protected hold and each step at the peak has a segment.
  claim if is_allowed and stops.count(it => it.is_protected or it.is_at_peak) <= controller.slots {
    result.plan() is not none
  }

  (scale, fastest) = (controller.scale, controller.panel.fastest)
  ability = Ability(kiln, scale)
  peak = kept_under(peak_of(written).rounded_down_to(scale), limit)
  unified = unify_scales(written, scale)
  unlimited = from_steps(unified, scale.room, fastest)
  (limited, lowered) = (lower_steps(unified, limit), lowerings_in(unified, limit))
  too_hot = holds_above(limit, written, scale)
  rated = from_steps(limited, scale.room, fastest)
  merged = merge_redundant(rated, scale.room)
  proof rated_follow(written, controller, limit)
  proof stay_under_peak(written, rated, controller, limit)
  proof lowerings_are_told(written, rated, controller, limit)
  proof high_limit_is_idle(written, scale, limit)
  proof high_limit_is_idle(written, scale, none)
  proof rated_follow(written, controller, none)
  proof flat_map_same(
    rated,
    protected_hold,
    written,
    it => hold_to_protect(it, peak_of(written), scale, limit),
  )

  // The peak is still there after each stage, even in a schedule that never leaves the room.
  prove every segment in rated { scale.room <= segment.target <= peak.degrees }
  prove peak.degrees > scale.room or merged[0].target == peak.degrees
  prove any segment in merged { segment.target == peak.degrees }
  prove every segment in merged { scale.room <= segment.target <= peak.degrees }

  prove follows(written, rated, controller, limit)
  proof speeds_carry_over(written, rated, merged, controller, limit)
  prove has_needs_of(rated, merged, peak.degrees)
  proof needs_carry_over(written, rated, merged, controller, limit)

  appraiser = Appraiser { wanted: merged, ability, fastest }
  parts = if too_hot.is_empty() {
    spread(merged, peak.degrees, controller, appraiser)
  } else {
    none
  }

  prove if parts is some(it) {
    every segment in in_turn(it) { scale.room <= segment.target <= peak.degrees }
  }

  plan = parts.map(it => plan_of(it, controller))
  prove plan.map(it => it.programs.map(program => program.segments)) == parts
  prove if plan is some(it) {
    every segment in it.segments { segment.target <= peak.degrees }
  }

  // A plan starts with the first step, since the merged segments do.
  prove if plan is some(it) {
    is_abridged(merged, it.segments) and is_in_order(it.segments)
  }

  proof holds_are_found(written, plan?.segments else [], scale, limit)
  fewest_slots = merged.count(it => is_essential(it, Anchors { peak: peak.degrees }))
  prove fewest_slots == slots_needed(stops)
  outcome: Outcome = match plan {
    some(it) => :planned(it)
    none if not too_hot.is_empty() => :too_hot(too_hot)
    none if fewest_slots > controller.all_slots() => :too_long
    none => :lacks_falls
  }

  Conversion {
    written,
    unified,
    unlimited,
    limited,
    lowered,
    rated,
    merged,
    outcome,
    peak,
    fewest_slots,
    ability,
  }
}

// A limit at or above the peak gives the same programs as no limit.
pub proof fn high_limit_changes_no_program(
  written: [Step],
  kiln: Kiln,
  controller: Controller,
  limit: Limit,
) {
  require not written.is_empty() and limit.ticks() >= peak_of(written).ticks()
  claim if convert(written, kiln, controller, limit) returns under
      and convert(written, kiln, controller, none) returns free {
    under.plan() == free.plan()
  }

  high_limit_is_idle(written, controller.scale, limit)
  high_limit_is_idle(written, controller.scale, none)
}

fn plan_of(parts: [List<Segment>], controller: Controller) -> Plan {
  proved require 1 <= parts.size <= controller.programs
  proved require every part in parts { 1 <= part.size <= controller.slots }
  proved require can_be_keyed(in_turn(parts), controller.panel.fastest)
  proved require every segment in in_turn(parts) {
    controller.scale.room <= segment.target <= controller.scale.hottest
  }

  claim result.controller == controller and result.segments == in_turn(parts)
  claim result.programs.map(it => it.segments) == parts

  programs = parts.map(segments => Program { segments, controller })
  Plan { programs, segments: programs.flat_map(it => it.segments), controller }
}

spec fn follows(written: [Step], rated: [Segment], controller: Controller, limit: Limit?) -> Bool {
  rated.size == written.size and every i, step in written {
    rated[i].target == setting_at(written, i, controller.scale, limit)
      and rated[i].hold == step.hold
      and rated[i].is_protected == step.is_protected
      and is_speed_of(rated[i].speed, written, i, controller, limit)
  }
}

// The controller's setting for the step at `index`. Before the first step, that's the room.
spec fn setting_at(written: [Step], index: Int, scale: Scale, limit: Limit?) -> Int {
  step = written.get(index) else return scale.room
  kept_under(setting_for(step.target, peak_of(written), scale), limit).degrees
}

// `lowered` has each step whose segment isn't at its own setting, and no other.
spec fn tells_changes(
  lowered: [Lowering],
  written: [Step],
  rated: [Segment],
  scale: Scale,
) -> Bool {
  (every it in lowered {
    0 <= it.index < written.size
      and it.from == setting_for(written[it.index].target, peak_of(written), scale)
      and it.to.scale == scale
      and it.to.degrees == rated[it.index].target < it.from.degrees
  })
    and every i, step in written {
      rated[i].target == setting_for(step.target, peak_of(written), scale).degrees
        or any it in lowered { it.index == i }
    }
}

spec fn peak_under(limit: Limit?, written: [Step], scale: Scale) -> Temperature {
  kept_under(peak_of(written).rounded_down_to(scale), limit)
}

pub spec fn at_most(limit: Limit?, ticks: Int) -> Int {
  if limit is some(most) { min(ticks, most.ticks()) } else { ticks }
}

spec fn degrees_moved(written: [Step], index: Int, scale: Scale, limit: Limit?) -> Int {
  (setting_at(written, index, scale, limit) - setting_at(written, index - 1, scale, limit)).abs()
}

spec fn has_written_speed(
  segment: Segment,
  written: [Step],
  controller: Controller,
  limit: Limit?,
) -> Bool {
  every i in 0..written.size {
    is_its_own = segment.first_step <= i <= segment.last_step
    if is_its_own and degrees_moved(written, i, controller.scale, limit) > 0 {
      is_speed_of(segment.speed, written, i, controller, limit)
    }
  }
}

// A written rate is within half a degree an hour, with no shift between the scales, unless it's too
// fast to key in.
spec fn is_speed_of(
  speed: Speed,
  written: [Step],
  index: Int,
  controller: Controller,
  limit: Limit?,
) -> Bool {
  step = written.get(index) else return false
  (scale, fastest) = (controller.scale, controller.panel.fastest)
  :rate(asked) = step.pace
    else return keeps_pace(speed, step.pace, degrees_moved(written, index, scale, limit), fastest)

  (wanted, degree) = (ticks_in(asked.per_hour, asked.scale), ticks_in(1, scale))
  match speed {
    :per_hour(rate) => 2 * (ticks_in(rate, scale) - wanted).abs() < degree
    :full => 2 * (wanted - ticks_in(fastest, scale)) > degree
  }
}

spec fn stops_in(written: [Step], scale: Scale, limit: Limit?) -> [Stop] {
  written.map(step => stop_at(step, peak_of(written), scale, limit))
}

spec fn stop_at(step: Step, peak: Temperature, scale: Scale, limit: Limit?) -> Stop {
  Stop {
    is_at_peak: kept_under(setting_for(step.target, peak, scale), limit)
      == kept_under(peak.rounded_down_to(scale), limit),
    minutes: step.hold,
    is_protected: step.is_protected,
  }
}

pub spec fn holds_as(segment: Segment, step: Step, scale: Scale) -> Bool {
  segment.is_protected
    and segment.hold == step.hold
    and (ticks_of(segment.target, scale) - step.target.ticks()).abs() < ticks_in(1, scale)
}

spec fn holds_to_protect(written: [Step], scale: Scale, limit: Limit?) -> [(Int, Int)] {
  written.flat_map(step => hold_to_protect(step, peak_of(written), scale, limit))
}

spec fn hold_to_protect(
  step: Step,
  peak: Temperature,
  scale: Scale,
  limit: Limit?,
) -> [(Int, Int)] {
  if step.is_protected {
    [(kept_under(setting_for(step.target, peak, scale), limit).degrees, Int(step.hold))]
  } else {
    []
  }
}

pub spec fn ticks_of(degrees: Int, scale: Scale) -> Int {
  if scale == :celsius { degrees * 9 } else { (degrees - 32) * 5 }
}

spec fn stays_within(ticks: Int, program: [Segment], scale: Scale) -> Bool {
  every segment in program { ticks_of(segment.target, scale) <= ticks }
}

// What `convert` promises, by subject. Only claims use this.
import ./controller { Controller }
import ./conversion { Conversion }
import ./cutting { Cutter }
import ./limit { Limit, Lowering, is_out_of_reach, kept_under }
import ./merging { course_of }
import ./needs { Stop, slots_needed }
import ./scales { Scale, Temperature, ticks_in }
import ./segments { Segment, Speed, keeps_pace, protected_holds, steps_in }
import ./spreading { is_best_cut, meet_at_fall }
import ./steps { Step, peak_of, setting_for }

pub spec fn keeps_peak(made: Conversion, controller: Controller, limit: Limit?) -> Bool {
  (scale, requested) = (controller.scale, peak_of(made.written).ticks())

  // No stage raises the requested peak.
  is_never_raised = (every step in made.unified { step.target.ticks() <= requested })
    and stays_within(requested, made.rated, scale)
    and stays_within(requested, made.merged, scale)
    and stays_within(requested, final_segments(made), scale)

  // Nor is the glaze left unmelted: the program comes within a degree of that peak, or of the
  // limit.
  is_reached = made.plan() is none or any segment in final_segments(made) {
    ticks_of(segment.target + 1, scale) > at_most(limit, requested)
  }

  is_never_raised and is_reached and made.peak == peak_under(limit, made.written, scale)
}

pub spec fn keeps_limit(made: Conversion, controller: Controller, limit: Limit?) -> Bool {
  (scale, requested) = (controller.scale, peak_of(made.written).ticks())

  // No program sets the kiln above its limit, whichever scale each is in.
  is_kept = if limit is some(most) {
    stays_within(most.ticks(), final_segments(made), scale)
  } else {
    true
  }

  // A step is listed, with both temperatures, just if the limit changes its setting.
  is_told = tells_changes(made.lowered, made.written, made.rated, scale)

  // A limit at or above the peak changes no step.
  is_idle_if_high = at_most(limit, requested) != requested
    or (made.rated == made.unlimited and made.lowered.is_empty() and not is_too_hot(made))

  is_kept
    and is_told
    and is_idle_if_high
    and follows(made.written, made.unlimited, controller, none)
}

pub spec fn keeps_holds(made: Conversion, controller: Controller, limit: Limit?) -> Bool {
  (scale, segments) = (controller.scale, final_segments(made))

  // A protected hold can't be lowered, so one that's out of reach leaves no program.
  out_of_reach =
    made.written.filter(it => it.is_protected and is_out_of_reach(it.target, limit, scale))
  is_never_lowered = match made.outcome {
    :too_hot(steps) => steps == out_of_reach and not steps.is_empty()
    else => out_of_reach.is_empty()
  }

  // Protected holds keep their order, their exact minutes and their temperature.
  are_kept = protected_holds(segments) == holds_to_protect(made.written, scale, limit)
    and every step in made.written {
      if step.is_protected {
        any segment in segments { holds_as(segment, step, scale) }
      }
    }

  is_never_lowered and (made.plan() is none or are_kept)
}

pub spec fn keeps_steps(made: Conversion, controller: Controller, limit: Limit?) -> Bool {
  (written, room) = (made.written, controller.scale.room)

  // Each step has its own temperature or the limit, and its own hold and speed, in the controller's
  // scale.
  is_rated = follows(written, made.rated, controller, limit)

  // Merging makes no difference to that firing.
  is_merged = course_of(made.merged, room) == course_of(made.rated, room)
    and made.merged.size <= written.size
    and steps_in(made.merged) == written.size

  // A segment that needed no compromise has the speed that was written for each of its moves.
  is_rated and is_merged and every segment in final_segments(made) {
    if made.merged.has(segment) { has_written_speed(segment, written, controller, limit) }
  }
}

pub spec fn fits_controller(made: Conversion, controller: Controller) -> Bool {
  // A finished program never exceeds the controller's segment count, and there are never more
  // programs than can be spared.
  is_within = if made.plan() is some(it) {
    it.controller == controller
      and it.programs.size <= controller.programs
      and every program in it.programs { program.segments.size <= controller.slots }
  } else {
    true
  }

  // A schedule that fits needs no compromise.
  is_whole = made.plan() is some(it) and it.programs.size == 1 and it.segments == made.merged
  is_within and (is_too_hot(made) or made.merged.size > controller.slots or is_whole)
}

pub spec fn refuses_fairly(made: Conversion, controller: Controller, limit: Limit?) -> Bool {
  // It's the peak and the protected holds that have to fit.
  stops = stops_in(made.written, controller.scale, limit)
  is_counted = made.fewest_slots == slots_needed(stops)
    and made.fewest_slots
      == made.merged.count(it => it.is_protected or it.target == made.peak.degrees)

  // Unless the programs are started by hand, nothing else is asked of a schedule.
  has_room = made.fewest_slots <= controller.all_slots()
  is_by_hand = controller.join == :by_hand and controller.programs > 1
  has_reason = match made.outcome {
    :planned(_) => has_room or is_by_hand
    :too_hot(_) => true
    :too_long => not has_room
    :lacks_falls => has_room and is_by_hand
  }

  // So there's always a program if each protected hold and each step at the peak has a segment.
  is_short = stops.count(it => it.is_protected or it.is_at_peak) <= controller.slots
  is_counted and has_reason and (is_too_hot(made) or not is_short or made.plan() is not none)
}

// Linked programs are filled in turn, and lose no more segments than one long program would.
pub spec fn links_in_turn(made: Conversion, controller: Controller) -> Bool {
  plan = made.plan() else return true
  plan.segments.size == min(made.merged.size, controller.all_slots())
    and every i in 0..plan.programs.size - 1 { plan.programs[i].segments.size == controller.slots }
}

// By hand, the kiln is only off where it would be falling by itself, and nothing is lost or changed
// there.
pub spec fn joins_at_falls(made: Conversion) -> Bool {
  :planned(plan) = made.outcome else return true
  every i in 1..plan.programs.size {
    meet_at_fall(
      plan.programs[i - 1].segments,
      plan.programs[i].segments,
      made.merged,
      made.ability,
    )
  }
}

// By hand, the cuts are the best, and the schedule is only refused if there's no way to cut it.
pub spec fn has_best_cuts(made: Conversion, controller: Controller) -> Bool {
  cutter = Cutter(made.merged, made.peak.degrees, controller.slots, made.ability)
  match made.outcome {
    :planned(plan) => is_best_cut(plan.programs.map(it => it.segments), cutter, controller.programs)
    :too_hot(_) => true
    :too_long | :lacks_falls => is_best_cut(none, cutter, controller.programs)
  }
}

// There are none if there's no plan.
spec fn final_segments(made: Conversion) -> [Segment] {
  if made.outcome is :planned(plan) { plan.segments } else { [] }
}

spec fn is_too_hot(made: Conversion) -> Bool { made.outcome is :too_hot(_) }

pub spec fn follows(
  written: [Step],
  rated: [Segment],
  controller: Controller,
  limit: Limit?,
) -> Bool {
  rated.size == written.size and every i, step in written {
    rated[i].target == setting_at(written, i, controller.scale, limit)
      and rated[i].hold == step.hold
      and rated[i].is_protected == step.is_protected
      and is_speed_of(rated[i].speed, written, i, controller, limit)
  }
}

// The controller's setting for the step at `index`. Before the first step, that's the room.
pub spec fn setting_at(written: [Step], index: Int, scale: Scale, limit: Limit?) -> Int {
  step = written.get(index) else return scale.room
  kept_under(setting_for(step.target, peak_of(written), scale), limit).degrees
}

// `lowered` has each step whose segment isn't at its own setting, and no other.
pub spec fn tells_changes(
  lowered: [Lowering],
  written: [Step],
  rated: [Segment],
  scale: Scale,
) -> Bool {
  (every it in lowered {
    0 <= it.index < written.size
      and it.from == setting_for(written[it.index].target, peak_of(written), scale)
      and it.to.scale == scale
      and it.to.degrees == rated[it.index].target < it.from.degrees
  })
    and every i, step in written {
      rated[i].target == setting_for(step.target, peak_of(written), scale).degrees
        or any it in lowered { it.index == i }
    }
}

pub spec fn peak_under(limit: Limit?, written: [Step], scale: Scale) -> Temperature {
  kept_under(peak_of(written).rounded_down_to(scale), limit)
}

pub spec fn at_most(limit: Limit?, ticks: Int) -> Int {
  if limit is some(most) { min(ticks, most.ticks()) } else { ticks }
}

spec fn degrees_moved(written: [Step], index: Int, scale: Scale, limit: Limit?) -> Int {
  (setting_at(written, index, scale, limit) - setting_at(written, index - 1, scale, limit)).abs()
}

pub spec fn has_written_speed(
  segment: Segment,
  written: [Step],
  controller: Controller,
  limit: Limit?,
) -> Bool {
  every i in 0..written.size {
    is_its_own = segment.first_step <= i <= segment.last_step
    if is_its_own and degrees_moved(written, i, controller.scale, limit) > 0 {
      is_speed_of(segment.speed, written, i, controller, limit)
    }
  }
}

// A written rate is within half a degree an hour, with no shift between the scales, unless it's too
// fast to key in.
spec fn is_speed_of(
  speed: Speed,
  written: [Step],
  index: Int,
  controller: Controller,
  limit: Limit?,
) -> Bool {
  step = written.get(index) else return false
  (scale, fastest) = (controller.scale, controller.panel.fastest)
  :rate(asked) = step.pace
    else return keeps_pace(speed, step.pace, degrees_moved(written, index, scale, limit), fastest)

  (wanted, degree) = (ticks_in(asked.per_hour, asked.scale), ticks_in(1, scale))
  match speed {
    :per_hour(rate) => 2 * (ticks_in(rate, scale) - wanted).abs() < degree
    :full => 2 * (wanted - ticks_in(fastest, scale)) > degree
  }
}

pub spec fn stops_in(written: [Step], scale: Scale, limit: Limit?) -> [Stop] {
  written.map(step => stop_at(step, peak_of(written), scale, limit))
}

spec fn stop_at(step: Step, peak: Temperature, scale: Scale, limit: Limit?) -> Stop {
  Stop {
    is_at_peak: kept_under(setting_for(step.target, peak, scale), limit)
      == kept_under(peak.rounded_down_to(scale), limit),
    minutes: step.hold,
    is_protected: step.is_protected,
  }
}

pub spec fn holds_as(segment: Segment, step: Step, scale: Scale) -> Bool {
  segment.is_protected
    and segment.hold == step.hold
    and (ticks_of(segment.target, scale) - step.target.ticks()).abs() < ticks_in(1, scale)
}

pub spec fn holds_to_protect(written: [Step], scale: Scale, limit: Limit?) -> [(Int, Int)] {
  written.flat_map(step => hold_to_protect(step, peak_of(written), scale, limit))
}

pub spec fn hold_to_protect(
  step: Step,
  peak: Temperature,
  scale: Scale,
  limit: Limit?,
) -> [(Int, Int)] {
  if step.is_protected {
    [(kept_under(setting_for(step.target, peak, scale), limit).degrees, Int(step.hold))]
  } else {
    []
  }
}

pub spec fn ticks_of(degrees: Int, scale: Scale) -> Int {
  if scale == :celsius { degrees * 9 } else { (degrees - 32) * 5 }
}

spec fn stays_within(ticks: Int, program: [Segment], scale: Scale) -> Bool {
  every segment in program { ticks_of(segment.target, scale) <= ticks }
}

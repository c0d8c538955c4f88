// The lemmas behind the claims in conversion.stet.
part of conversion

// All that's known of the stages up to merging, which is where fitting begins.
proof fn stages_are_sound(written: [Step], controller: Controller, limit: Limit?) {
  require not written.is_empty()

  spec (scale, fastest) = (controller.scale, controller.panel.fastest)
  spec unified = unify_scales(written, scale)
  spec rated = from_steps(lower_steps(unified, limit), scale.room, fastest)
  spec merged = merge_redundant(rated, scale.room)
  spec peak = peak_under(limit, written, scale).degrees
  spec most = at_most(limit, peak_of(written).ticks())

  claim follows(written, rated, controller, limit)
  claim follows(written, from_steps(unified, scale.room, fastest), controller, none)
  claim tells_changes(lowerings_in(unified, limit), written, rated, scale)
  claim if most == peak_of(written).ticks() {
    lower_steps(unified, limit) == unified
      and lowerings_in(unified, limit).is_empty()
      and holds_above(limit, written, scale).is_empty()
  }

  // The peak is still there after each stage, even in a schedule that never leaves the room.
  claim ticks_of(peak, scale) <= most < ticks_of(peak + 1, scale)
  claim every segment in rated { scale.room <= segment.target <= peak }
  claim every segment in merged { scale.room <= segment.target <= peak }
  claim any segment in merged { segment.target == peak }

  claim protected_holds(merged) == holds_to_protect(written, scale, limit)
  claim every segment in merged { has_written_speed(segment, written, controller, limit) }
  claim merged.count(it => it.is_protected or it.target == peak)
    == slots_needed(stops_in(written, scale, limit))

  rated_follow(written, controller, limit)
  stay_under_peak(written, rated, controller, limit)
  lowerings_are_told(written, rated, controller, limit)
  high_limit_is_idle(written, scale, limit)
  high_limit_is_idle(written, scale, none)
  flat_map_same(
    rated,
    protected_hold,
    written,
    it => hold_to_protect(it, peak_of(written), scale, limit),
  )

  speeds_carry_over(written, rated, merged, controller, limit)
  needs_carry_over(written, rated, merged, controller, limit)
}

proof fn rated_follow(written: [Step], controller: Controller, limit: Limit?) {
  require not written.is_empty()

  spec limited = lower_steps(unify_scales(written, controller.scale), limit)
  spec rated = from_steps(limited, controller.scale.room, controller.panel.fastest)
  claim follows(written, rated, controller, limit)

  prove every i in 0..written.size {
    rated[i].target == setting_at(written, i, controller.scale, limit)
  }
}

proof fn stay_under_peak(written: [Step], rated: [Segment], controller: Controller, limit: Limit?) {
  require not written.is_empty() and follows(written, rated, controller, limit)

  spec scale = controller.scale
  spec peak = peak_under(limit, written, scale).degrees
  spec most = at_most(limit, peak_of(written).ticks())
  claim any segment in rated { segment.target == peak }
  claim every segment in rated { scale.room <= segment.target <= peak }
  claim ticks_of(peak, scale) <= most < ticks_of(peak + 1, scale)
}

proof fn lowerings_are_told(
  written: [Step],
  rated: [Segment],
  controller: Controller,
  limit: Limit?,
) {
  require not written.is_empty() and follows(written, rated, controller, limit)

  spec lowered = lowerings_in(unify_scales(written, controller.scale), limit)
  claim tells_changes(lowered, written, rated, controller.scale)
}

proof fn high_limit_is_idle(written: [Step], scale: Scale, limit: Limit?) {
  require not written.is_empty()

  spec unified = unify_scales(written, scale)
  claim if at_most(limit, peak_of(written).ticks()) == peak_of(written).ticks() {
    lower_steps(unified, limit) == unified
      and lowerings_in(unified, limit).is_empty()
      and holds_above(limit, written, scale).is_empty()
  }
}

proof fn speeds_carry_over(
  written: [Step],
  rated: [Segment],
  merged: [Segment],
  controller: Controller,
  limit: Limit?,
) {
  require follows(written, rated, controller, limit)
    and keeps_speeds(rated, merged, controller.scale.room)
  claim every segment in merged { has_written_speed(segment, written, controller, limit) }
}

proof fn needs_carry_over(
  written: [Step],
  rated: [Segment],
  merged: [Segment],
  controller: Controller,
  limit: Limit?,
) {
  require not written.is_empty() and follows(written, rated, controller, limit)

  spec peak = peak_under(limit, written, controller.scale).degrees
  claim if has_needs_of(rated, merged, peak) {
    merged.count(it => it.is_protected or it.target == peak)
      == slots_needed(stops_in(written, controller.scale, limit))
  }

  // A step is at the peak just when its segment is.
  prove rated.map(it => stop_for(it, peak)) == stops_in(written, controller.scale, limit)
}

proof fn holds_are_found(written: [Step], kept: [Segment], scale: Scale, limit: Limit?) {
  require not written.is_empty()

  spec has_holds = protected_holds(kept) == holds_to_protect(written, scale, limit)
    and holds_above(limit, written, scale).is_empty()
  claim every step in written {
    if has_holds and step.is_protected {
      any segment in kept { holds_as(segment, step, scale) }
    }
  }

  spec peak = peak_of(written)
  prove every i, step in written {
    if has_holds and step.is_protected {
      any segment in kept { holds_as(segment, step, scale) }
    }
  } by {
    spec hold = (kept_under(setting_for(step.target, peak, scale), limit).degrees, Int(step.hold))
    prove written == written[..i] + [step] + written[i + 1..]
    hold_has_segment(kept, hold.0, hold.1)
  }
}

proof fn hold_has_segment(segments: [Segment], target: Int, minutes: Int) {
  claim if protected_holds(segments).has((target, minutes)) {
    any it in segments {
      it.is_protected and it.target == target and it.hold == minutes
    }
  }

  if segments.size > 0 {
    hold_has_segment(segments[..segments.size - 1], target, minutes)
  }
}

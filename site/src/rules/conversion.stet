// The whole way from a schedule's steps to a controller's program, and the rules that it keeps.
import ./appraisal { Appraiser }
import ./controller { Controller }
import ./fitting { fit, is_essential }
import ./kiln { Kiln }
import ./merging { merge_redundant }
import ./prediction { Ability }
import ./scales { Scale, Temperature }
import ./segments { Segment, from_steps, protected_hold, protected_holds }
import ./steps { Step, peak_of, setting_for, unify_scales }

// A finished program. Only this file can make one, and an entry card can't be made without one.
pub type Program { pub readonly segments: List<Segment>, pub readonly controller: Controller }
  claim @segments.size <= @controller.slots

// What each stage made, so that the page can show its working. There's no program if the
// controller has fewer slots than `fewest_slots`.
pub data Conversion {
  written: List<Step>,
  unified: List<Step>,
  rated: List<Segment>,
  merged: List<Segment>,
  program: Program?,
  peak: Temperature,
  fewest_slots: Int,
  ability: Ability,
}

pub fn convert(written: [Step], kiln: Kiln, controller: Controller) -> Conversion {
  require not written.is_empty()

  // A finished program never exceeds the controller's segment count.
  claim if result.program is some(it) {
    it.controller == controller and it.segments.size <= controller.slots
  }

  // Protected holds keep their order, their exact minutes and their temperature.
  claim if result.program is some(it) {
    protected_holds(it.segments) == holds_to_protect(written, controller.scale)
  }

  // No stage raises the requested peak.
  spec requested = peak_of(written).ticks()
  claim every step in result.unified { step.target.ticks() <= requested }
  claim stays_within(requested, result.rated, controller.scale)
  claim stays_within(requested, result.merged, controller.scale)
  claim if result.program is some(it) { stays_within(requested, it.segments, controller.scale) }

  // Nor is the glaze left unmelted: the program comes within a degree of that peak.
  claim if result.program is some(it) {
    any segment in it.segments { ticks_of(segment.target + 1, controller.scale) > requested }
  }

  // A schedule is only refused if its peak and its protected holds don't fit.
  claim (result.program is none) == (result.fewest_slots > controller.slots)
  claim result.fewest_slots
    == result.merged.count(it => it.is_protected or it.target == result.peak.degrees)

  (scale, fastest) = (controller.scale, controller.panel.fastest)
  ability = Ability(kiln, scale)
  peak = peak_of(written).rounded_down_to(scale)
  unified = unify_scales(written, scale)
  rated = from_steps(unified, scale.room, fastest)
  merged = merge_redundant(rated, scale.room)
  proof flat_map_same(
    rated,
    protected_hold,
    written,
    it => hold_to_protect(it, peak_of(written), scale),
  )

  // The peak is still there after each stage, even in a schedule that never leaves the room.
  prove any step in unified { step.target == peak }
  prove any segment in rated { segment.target == peak.degrees }
  prove every segment in rated { scale.room <= segment.target <= peak.degrees }
  prove peak.degrees > scale.room or merged[0].target == peak.degrees
  prove any segment in merged { segment.target == peak.degrees }

  appraiser = Appraiser { wanted: merged, ability, fastest }
  fitted = fit(merged, peak.degrees, controller.slots, appraiser)
  program = fitted.map(kept => Program { segments: kept, controller })
  fewest_slots = merged.count(it => is_essential(it, peak.degrees))
  Conversion { written, unified, rated, merged, program, peak, fewest_slots, ability }
}

spec fn holds_to_protect(written: [Step], scale: Scale) -> [(Int, Int)] {
  written.flat_map(step => hold_to_protect(step, peak_of(written), scale))
}

spec fn hold_to_protect(step: Step, peak: Temperature, scale: Scale) -> [(Int, Int)] {
  if step.is_protected {
    [(setting_for(step.target, peak, scale).degrees, Int(step.hold))]
  } else {
    []
  }
}

spec fn ticks_of(degrees: Int, scale: Scale) -> Int {
  if scale == :celsius { degrees * 9 } else { (degrees - 32) * 5 }
}

spec fn stays_within(ticks: Int, program: [Segment], scale: Scale) -> Bool {
  every segment in program { ticks_of(segment.target, scale) <= ticks }
}

// The whole way from a schedule's steps to a controller's programs, and the rules that it keeps.
import ./appraisal { Appraiser }
import ./controller { Controller }
import ./fitting { Anchors, is_abridged, is_essential }
import ./kiln { Kiln }
import ./limit { Limit, Lowering, holds_above, kept_under, lower_steps, lowerings_in }
import ./merging { has_needs_of, keeps_speeds, merge_redundant }
import ./needs { slots_needed, stop_for }
import ./prediction { Ability }
import ./promises {
  at_most, fits_controller, follows, has_best_cuts, has_written_speed, hold_to_protect, holds_as,
  holds_to_protect, joins_at_falls, keeps_holds, keeps_limit, keeps_peak, keeps_steps,
  links_in_turn, peak_under, refuses_fairly, setting_at, stops_in, tells_changes, ticks_of,
}
import ./scales { Scale, Temperature }
import ./segments {
  Segment, can_be_keyed, from_steps, is_in_order, protected_hold, protected_holds,
}
import ./spreading { in_turn, spread }
import ./steps { Step, peak_of, setting_for, unify_scales }

part proofs/conversion

// A finished program. Only this file can make one, and an entry card can't be made without one.
pub type Program { pub readonly segments: List<Segment>, pub readonly controller: Controller }
  claim 1 <= @segments.size <= @controller.slots
  claim can_be_keyed(@segments, @controller.panel.fastest)
  claim every segment in @segments {
    @controller.scale.room <= segment.target <= @controller.scale.hottest
  }

// A finished firing. `segments` has those of all its programs, in the order that they run.
pub type Plan {
  pub readonly programs: List<Program>,
  pub readonly segments: List<Segment>,
  pub readonly controller: Controller,
}
  claim 1 <= @programs.size <= @controller.programs
  claim every program in @programs { program.controller == @controller }
  claim @segments == @programs.flat_map(it => it.segments)

// A plan, or the first of these reasons why there's none.
pub type Outcome =
  | planned(Plan)
  // These steps have a protected hold, a degree or more above the limit.
  | too_hot(List<Step>)
  // The programs have fewer slots between them than the conversion's `fewest_slots`.
  | too_long
  // They would do if they were linked, but they can't be started by hand.
  | lacks_falls

// What each stage made, so that the page can show its working. `written` has the steps as they were
// read, and `unlimited` is what `rated` would be with no limit.
pub type Conversion {
  pub readonly written: List<Step>,
  pub readonly unified: List<Step>,
  pub readonly unlimited: List<Segment>,
  pub readonly limited: List<Step>,
  pub readonly lowered: List<Lowering>,
  pub readonly rated: List<Segment>,
  pub readonly merged: List<Segment>,
  pub readonly outcome: Outcome,
  pub readonly peak: Temperature,
  pub readonly fewest_slots: Int,
  pub readonly ability: Ability,
}
  // A plan has some of the merged segments, in their order.
  claim is_in_order(@merged)
  claim if @outcome is :planned(it) {
    is_in_order(it.segments) and is_abridged(@merged, it.segments)
  }

pub fn Conversion.plan(self) -> read Plan? {
  if @outcome is :planned(plan) { plan } else { none }
}

// promises.stet spells out these claims.
pub fn convert(written: [Step], kiln: Kiln, controller: Controller, limit: Limit?) -> Conversion {
  require not written.is_empty()
  claim result.written == written and result.ability == Ability(kiln, controller.scale)
  claim keeps_peak(result, controller, limit)
  claim keeps_limit(result, controller, limit)
  claim keeps_holds(result, controller, limit)
  claim keeps_steps(result, controller, limit)
  claim fits_controller(result, controller)
  claim refuses_fairly(result, controller, limit)
  claim if controller.join == :linked { links_in_turn(result, controller) }
  claim if controller.join == :by_hand { joins_at_falls(result) }
  claim if controller.join == :by_hand { has_best_cuts(result, controller) }

  (scale, fastest) = (controller.scale, controller.panel.fastest)
  ability = Ability(kiln, scale)
  peak = kept_under(peak_of(written).rounded_down_to(scale), limit)
  unified = unify_scales(written, scale)
  unlimited = from_steps(unified, scale.room, fastest)
  (limited, lowered) = (lower_steps(unified, limit), lowerings_in(unified, limit))
  rated = from_steps(limited, scale.room, fastest)
  merged = merge_redundant(rated, scale.room)
  fewest_slots = merged.count(it => is_essential(it, Anchors { peak: peak.degrees }))
  appraiser = Appraiser { wanted: merged, ability, fastest }
  proof stages_are_sound(written, controller, limit)

  too_hot = holds_above(limit, written, scale)
  outcome: Outcome = if not too_hot.is_empty() {
    :too_hot(too_hot)
  } else if spread(merged, peak.degrees, controller, appraiser) is some(parts) {
    prove every segment in in_turn(parts) { scale.room <= segment.target <= peak.degrees }
    proof holds_are_found(written, in_turn(parts), scale, limit)
    :planned(plan_of(parts, controller))
  } else if fewest_slots > controller.all_slots() {
    :too_long
  } else {
    :lacks_falls
  }

  Conversion {
    written,
    unified,
    unlimited,
    limited,
    lowered,
    rated,
    merged,
    outcome,
    peak,
    fewest_slots,
    ability,
  }
}

fn plan_of(parts: [List<Segment>], controller: Controller) -> Plan {
  proved require 1 <= parts.size <= controller.programs
  proved require every part in parts { 1 <= part.size <= controller.slots }
  proved require can_be_keyed(in_turn(parts), controller.panel.fastest)
  proved require every segment in in_turn(parts) {
    controller.scale.room <= segment.target <= controller.scale.hottest
  }

  claim result.controller == controller and result.segments == in_turn(parts)
  claim result.programs.map(it => it.segments) == parts
  claim every i, part in parts { result.programs.get(i)?.segments == part }

  programs = parts.map(segments => Program { segments, controller })
  Plan { programs, segments: programs.flat_map(it => it.segments), controller }
}

// A limit at or above the peak gives the same programs as no limit.
pub proof fn high_limit_changes_no_program(
  written: [Step],
  kiln: Kiln,
  controller: Controller,
  limit: Limit,
) {
  require not written.is_empty() and limit.ticks() >= peak_of(written).ticks()
  claim if convert(written, kiln, controller, limit) returns under
      and convert(written, kiln, controller, none) returns free {
    under.plan() == free.plan()
  }

  high_limit_is_idle(written, controller.scale, limit)
  high_limit_is_idle(written, controller.scale, none)
}

// Makes a program short enough for the controller, by taking out one segment at a time. Which one
// is a matter of taste, and is left to appraisal.stet. What may never go is decided here.
import ./appraisal { Appraiser, Removal }
import ./segments { Segment, can_be_keyed, is_unbroken, is_within, protected_holds }

// What has to stay, besides the protected holds. A program that's started by hand keeps its
// `opening` segment, and the program before it keeps its `closing` one. Each is known by its last
// step, which fitting never changes.
pub data Anchors { peak: Int, opening: Int? = none, closing: Int? = none }

pub fn is_essential(segment: Segment, anchors: Anchors) -> Bool {
  segment.is_protected
    or segment.target == anchors.peak
    or segment.last_step == anchors.opening
    or segment.last_step == anchors.closing
}

// Returns none if the essential segments are more than there's room for.
pub fn fit(
  wanted: [Segment],
  anchors: Anchors,
  slots: Size,
  appraiser: Appraiser,
) -> List<Segment>? {
  spec peak = anchors.peak
  claim (result is none) == (wanted.count(it => is_essential(it, anchors)) > slots)
  claim if result is some(program) {
    program.size == min(wanted.size, slots)
      and protected_holds(program) == protected_holds(wanted)
      and holds_at(peak, program) == holds_at(peak, wanted)
      and program.any(it => it.target == peak) == wanted.any(it => it.target == peak)
      and is_drawn_from(wanted, program)
  }

  claim if wanted.size <= slots { result is some(program) and program == wanted }
  claim if result is some(program) and is_unbroken(wanted) { is_abridged(wanted, program) }
  claim if result is some(program) { keeps_ends(wanted, program, anchors) }

  spec is_keyable =
    can_be_keyed(wanted, appraiser.fastest) and can_be_keyed(appraiser.wanted, appraiser.fastest)
  claim if result is some(program) and is_keyable { can_be_keyed(program, appraiser.fastest) }

  var program: List<Segment> = wanted
  while program.size > slots {
    invariant min(wanted.size, slots) <= program.size <= wanted.size
    invariant if wanted.size <= slots { program == wanted }
    invariant program.count(it => is_essential(it, anchors))
      == wanted.count(it => is_essential(it, anchors))
    invariant protected_holds(program) == protected_holds(wanted)
    invariant holds_at(peak, program) == holds_at(peak, wanted)
    invariant program.any(it => it.target == peak) == wanted.any(it => it.target == peak)
    invariant is_drawn_from(wanted, program)
    invariant if is_unbroken(wanted) { is_abridged(wanted, program) }
    invariant keeps_ends(wanted, program, anchors)
    invariant if is_keyable { can_be_keyed(program, appraiser.fastest) }

    (index, removal) = try gentlest_removal(program, anchors, appraiser)
    take_out(edit program, index, removal)
  }

  program
}

// The minutes of each visit to a temperature.
pub spec fn holds_at(target: Int, segments: [Segment]) -> [Int] {
  segments.flat_map(it => if it.target == target { [Int(it.hold)] } else { [] })
}

// The opening segment stays first, just as it is. The closing one stays last, though it may take
// over another's ramp.
pub spec fn keeps_ends(wanted: [Segment], program: [Segment], anchors: Anchors) -> Bool {
  (some(first), some(last)) = (wanted.first(), wanted.last()) else return true
  (first.last_step != anchors.opening or program.first() == first)
    and (last.last_step != anchors.closing or program.last() is some(kept) and ends_as(last, kept))
}

pub spec fn ends_as(wanted: Segment, kept: Segment) -> Bool {
  kept == Segment { ..wanted, speed: kept.speed, first_step: kept.first_step }
}

// No temperature or hold is invented or altered.
pub spec fn is_drawn_from(wanted: [Segment], program: [Segment]) -> Bool {
  every kept in program {
    any it in wanted { it.target == kept.target and it.hold == kept.hold }
  }
}

// The segments that are kept stay in their order, and each is as it was. Only one that has taken
// over the steps of those before it may have another speed.
pub spec fn is_abridged(wanted: [Segment], program: [Segment]) -> Bool {
  is_unbroken(program)
    and (program.is_empty() or program[0].first_step == wanted.first()?.first_step)
    and every kept in program {
      any it in wanted { is_kept_as(it, kept) }
    }
}

pub spec fn is_kept_as(wanted: Segment, kept: Segment) -> Bool {
  if kept.first_step >= wanted.first_step { return kept == wanted }
  ends_as(wanted, kept)
}

fn gentlest_removal(program: [Segment], anchors: Anchors, appraiser: Appraiser) -> (Int, Removal)? {
  claim if result is some((index, _)) {
    0 <= index < program.size and not is_essential(program[index], anchors)
  } else {
    every segment in program { is_essential(segment, anchors) }
  }

  claim if result is some((_, removal)) and can_be_keyed(appraiser.wanted, appraiser.fastest) {
    is_within(removal.speed, appraiser.fastest)
  }

  var best: (Int, Removal)? = none
  for index, segment in program {
    if is_essential(segment, anchors) { continue }
    removal = appraiser.appraise(program, index)
    if best is some((_, other)) and other.harm <= removal.harm { continue }
    best = (index, removal)
  }

  best
}

// The next segment takes over the ramp of the one that goes.
fn take_out(edit program: List<Segment>, index: Int, removal: Removal) {
  gone = program.remove(index)
  if index < program.size {
    program[index] = Segment { ..program[index], speed: removal.speed, first_step: gone.first_step }
  }
}

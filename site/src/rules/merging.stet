// Merges segments where that makes no difference to the firing.
import ./needs { last_run, slots_needed, stop_for }
import ./segments {
  Segment, Speed, has_one_step_each, is_in_order, protected_holds, start_of, steps_in,
}
import ./steps { Minutes }

part proofs/merging

pub fn merge_redundant(given: [Segment], room: Int) -> List<Segment> {
  claim result.size <= given.size and result.is_empty() == given.is_empty()
  claim protected_holds(result) == protected_holds(given)
  claim result.sum(it => Int(it.hold)) == given.sum(it => Int(it.hold))
  claim every merged in result {
    any segment in given { segment.target == merged.target }
  }

  claim every segment in given {
    segment.target <= room or any merged in result { merged.target >= segment.target }
  }

  // The kiln is asked for just the same firing, degree by degree and minute by minute.
  claim course_of(result, room) == course_of(given, room)

  // Each step is in one segment, which has its speed if it moves.
  claim if has_one_step_each(given) {
    is_in_order(result) and steps_in(result) == given.size and keeps_speeds(given, result, room)
  }

  claim every merged in result {
    any segment in given { segment.speed == merged.speed }
  }

  claim every i in 1..result.size {
    not is_redundant(start_of(result, i - 1, room), result[i - 1], result[i])
  }

  claim every peak: Int {
    if is_ceiling(peak, given, room) { has_needs_of(given, result, peak) }
  }

  var merged = List<Segment>()
  for at, next in given {
    invariant course_of(merged, room) == course_of(given[..at], room)
    invariant start_of(merged, merged.size, room) == start_of(given, at, room)
    invariant if has_one_step_each(given) {
      is_in_order(merged) and steps_in(merged) == at and keeps_speeds(given, merged, room)
    }

    invariant every peak: Int {
      if is_ceiling(peak, given, room) { has_needs_of(given[..at], merged, peak) }
    }

    invariant every i in 1..merged.size {
      not is_redundant(start_of(merged, i - 1, room), merged[i - 1], merged[i])
    }

    spec before = merged
    last = merged.size - 1
    if last >= 0 and joined(start_of(merged, last, room), merged[last], next) is some(both) {
      spec from = start_of(merged, last, room)
      prove leg(from, both) == leg(from, merged[last]) + leg(merged[last].target, next) by {
        if next.target == merged[last].target {
          stays_join(next.target, merged[last].hold, next.hold)
        } else {
          moves_join(from, merged[last].target, next.target, next.speed)
        }
      }

      _ = merged.pop()
      merged.push(both)
    } else {
      merged.push(next)
    }

    prove every peak: Int {
      if is_ceiling(peak, given, room) { has_needs_of(given[..at] + [next], merged, peak) }
    } by {
      needs_are_kept(given[..at], before, next, room, peak)
    }
  }

  merged
}

// Returns one segment that does the work of both, if there is one.
fn joined(from: Int, first: Segment, second: Segment) -> Segment? {
  if second.target == first.target { return with_holds_joined(first, second) }

  is_on_the_way = from < first.target < second.target or from > first.target > second.target
  is_one_ramp = is_on_the_way and first.speed == second.speed
  if not is_one_ramp or first.hold > 0 or first.is_protected { return none }
  Segment { ..second, first_step: first.first_step }
}

// A protected hold never gains minutes, even from another hold at its own temperature.
fn with_holds_joined(first: Segment, second: Segment) -> Segment? {
  if first.is_protected and (second.is_protected or second.hold > 0) { return none }
  if second.is_protected and first.hold > 0 { return none }
  Segment {
    ..first,
    hold: try Minutes.of(first.hold + second.hold),
    is_protected: first.is_protected or second.is_protected,
    last_step: second.last_step,
  }
}

// A firing is spelled out as each degree that it moves to, with the speed that it gets there at,
// and each minute that it's held, with the temperature and no speed.
pub spec fn course_of(segments: [Segment], room: Int) -> [(Int, Speed?)] {
  last = segments.last() else return []
  before = segments[..segments.size - 1]
  course_of(before, room) + leg(before.last()?.target else room, last)
}

spec fn leg(from: Int, segment: Segment) -> [(Int, Speed?)] {
  moves(from, segment.target, segment.speed) + stays(segment.target, segment.hold)
}

spec fn moves(from: Int, to: Int, speed: Speed) -> [(Int, Speed?)] {
  decreases (to - from).abs()

  if from == to { return [] }
  moves(from, if to > from { to - 1 } else { to + 1 }, speed) + [(to, some(speed))]
}

spec fn stays(target: Int, minutes: Int) -> [(Int, Speed?)] {
  if minutes <= 0 { [] } else { stays(target, minutes - 1) + [(target, none)] }
}

pub spec fn keeps_speeds(given: [Segment], merged: [Segment], room: Int) -> Bool {
  every segment in merged {
    every i, step in given {
      is_its_own = segment.first_step <= i <= segment.last_step
      if is_its_own and step.target != start_of(given, i, room) { segment.speed == step.speed }
    }
  }
}

pub spec fn is_ceiling(peak: Int, given: [Segment], room: Int) -> Bool {
  room <= peak and every segment in given { segment.target <= peak }
}

// The merged segments that are protected or at the peak are as many as the steps need.
pub spec fn has_needs_of(given: [Segment], merged: [Segment], peak: Int) -> Bool {
  stops = given.map(it => stop_for(it, peak))
  run = if merged.last() is some(last) and last.target == peak {
    some(stop_for(last, peak))
  } else {
    none
  }

  merged.count(it => it.is_protected or it.target == peak) == slots_needed(stops)
    and last_run(stops) == run
}

// The second segment does nothing, or the first is only a point along the second's ramp.
spec fn is_redundant(from: Int, first: Segment, second: Segment) -> Bool {
  if first.target == second.target { return is_bare(first) or is_bare(second) }
  is_between = min(from, second.target) < first.target < max(from, second.target)
  is_between and is_bare(first) and first.speed == second.speed
}

spec fn is_bare(segment: Segment) -> Bool { segment.hold == 0 and not segment.is_protected }

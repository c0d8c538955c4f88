// Merges segments where that makes no difference to the firing.
import ./segments { Segment, protected_holds, start_of }
import ./steps { Minutes }

pub fn merge_redundant(given: [Segment], room: Int) -> List<Segment> {
  claim result.size <= given.size and result.is_empty() == given.is_empty()
  claim protected_holds(result) == protected_holds(given)
  claim result.sum(it => Int(it.hold)) == given.sum(it => Int(it.hold))
  claim every merged in result {
    any segment in given { segment.target == merged.target }
  }

  claim every segment in given {
    segment.target <= room or any merged in result { merged.target >= segment.target }
  }

  var merged = List<Segment>()
  for next in given {
    last = merged.size - 1
    if last >= 0 and joined(start_of(merged, last, room), merged[last], next) is some(both) {
      _ = merged.pop()
      merged.push(both)
    } else {
      merged.push(next)
    }
  }

  merged
}

// Returns one segment that does the work of both, if there is one.
fn joined(from: Int, first: Segment, second: Segment) -> Segment? {
  if second.target == first.target { return with_holds_joined(first, second) }

  is_on_the_way = from < first.target < second.target or from > first.target > second.target
  is_one_ramp = is_on_the_way and first.speed == second.speed
  if not is_one_ramp or first.hold > 0 or first.is_protected { return none }
  Segment { ..second, first_step: first.first_step }
}

// A protected hold never gains minutes, even from another hold at its own temperature.
fn with_holds_joined(first: Segment, second: Segment) -> Segment? {
  if first.is_protected and (second.is_protected or second.hold > 0) { return none }
  if second.is_protected and first.hold > 0 { return none }
  Segment {
    ..first,
    hold: try Minutes.of(first.hold + second.hold),
    is_protected: first.is_protected or second.is_protected,
    last_step: second.last_step,
  }
}

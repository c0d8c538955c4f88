// Finds what a program gave up, by comparing it with the schedule that it was fitted from.
import ./appraisal { cooling_off, is_hurried, turns_in }
import ./conversion { Conversion }
import ./fitting { is_abridged, is_kept_as }
import ./prediction { Ability, total_minutes }
import ./segments { Segment, has_segment_for, is_in_order, start_of, steps_ascend }

// `stand_in` takes the place of the `replaced` segments. It's the program's segment at `index`, or
// if that's none, it's the kiln cooling by itself after the program has ended.
pub data Compromise {
  index: Int?,
  from: Int,
  replaced: List<Segment>,
  stand_in: Segment,
  lost_holds: List<Segment>,
  lost_turns: List<Int>,
  minutes_added: F64,
  is_hurried: Bool,
}

pub fn compromises_in(conversion: Conversion) -> List<Compromise> {
  // Each segment is just as it was merged, or else it's listed, and only then.
  claim if conversion.plan() is some(plan) {
    every i, segment in plan.segments {
      conversion.merged.has(segment) != result.any(it => it.index == i)
    }
  }

  // Whatever was merged is in the program as it was, or else it's listed as replaced.
  claim if conversion.plan() is some(plan) {
    every wanted in conversion.merged {
      plan.segments.has(wanted) or result.any(it => it.replaced.has(wanted))
    }
  }

  plan = conversion.plan() else return []
  (ability, kept) = (conversion.ability, plan.segments)
  var found = List<Compromise>()
  for index, segment in kept {
    invariant every it in found { it.index is some(i) and i < index }
    invariant every i in 0..index {
      conversion.merged.has(kept[i]) != found.any(it => it.index == i)
    }

    invariant every i in 0..index {
      every wanted in conversion.merged {
        if kept[i].first_step <= wanted.first_step <= kept[i].last_step {
          wanted == kept[i] or found.any(it => it.replaced.has(wanted))
        }
      }
    }

    proof stands_alone_or_in(conversion.merged, kept, index)
    replaced = segment.originals(conversion.merged)
    from = start_of(kept, index, ability.scale.room)
    if replaced.size > 1 { found.push(compare(ability, index, from, replaced, segment)) }
  }

  last = kept[kept.size - 1]
  prove every wanted in conversion.merged {
    if wanted.first_step <= last.last_step {
      any it in kept { it.first_step <= wanted.first_step <= it.last_step }
    }
  } by {
    has_segment_for(kept, wanted.first_step)
  }

  ending = conversion.merged.filter(it => it.first_step > last.last_step)
  if not ending.is_empty() {
    found.push(compare(ability, none, last.target, ending, cooling_off(last.target, ending)))
  }

  found
}

fn compare(
  ability: Ability,
  index: Int?,
  from: Int,
  replaced: [Segment],
  stand_in: Segment,
) -> Compromise {
  claim result.index == index and result.replaced == replaced

  gone = if index is none { replaced } else { replaced[..replaced.size - 1] }
  before = total_minutes(ability.predict_from(from, replaced))
  after = total_minutes(ability.predict_from(from, [stand_in]))
  Compromise {
    index,
    from,
    replaced,
    stand_in,
    lost_holds: gone.filter(it => it.hold > 0),
    lost_turns: turns_in(from, replaced),
    minutes_added: after - before,
    is_hurried: is_hurried(ability, from, replaced, stand_in),
  }
}

// A segment stands for just itself, or else for several.
proof fn stands_alone_or_in(merged: [Segment], kept: [Segment], index: Int) {
  require is_in_order(merged) and is_abridged(merged, kept) and 0 <= index < kept.size

  spec segment = kept[index]
  spec originals = merged.filter(it => segment.first_step <= it.first_step <= segment.last_step)
  claim if merged.has(segment) { originals == [segment] } else { originals.size > 1 }

  steps_ascend(merged)
  if merged.find(segment) is some(at) {
    filter_none(merged[..at], it => segment.first_step <= it.first_step <= segment.last_step)
    filter_none(merged[at + 1..], it => segment.first_step <= it.first_step <= segment.last_step)
  } else if merged.find_where(it => is_kept_as(it, segment)) is some(at) {
    // It has taken over the steps of the segment before.
    prove at > 0 and originals.has(merged[at]) and originals.has(merged[at - 1])
  }
}

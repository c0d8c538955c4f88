// Finds what a program gave up, by comparing it with the schedule that it was fitted from.
import ./appraisal { cooling_off, is_hurried, turns_in }
import ./conversion { Conversion }
import ./prediction { Ability, total_minutes }
import ./segments { Segment, start_of }

// `stand_in` takes the place of the `replaced` segments. It's the program's segment at `index`, or
// if that's none, it's the kiln cooling by itself after the program has ended.
pub data Compromise {
  index: Int?,
  from: Int,
  replaced: List<Segment>,
  stand_in: Segment,
  lost_holds: List<Segment>,
  lost_turns: List<Int>,
  minutes_added: F64,
  is_hurried: Bool,
}

pub fn compromises_in(conversion: Conversion) -> List<Compromise> {
  program = conversion.program else return []
  (ability, kept) = (conversion.ability, program.segments)
  var found = List<Compromise>()
  for index, segment in kept {
    replaced = segment.originals(conversion.merged)
    from = start_of(kept, index, ability.scale.room)
    if replaced.size > 1 { found.push(compare(ability, index, from, replaced, segment)) }
  }

  last = kept[kept.size - 1]
  ending = conversion.merged.filter(it => it.first_step > last.last_step)
  if not ending.is_empty() {
    found.push(compare(ability, none, last.target, ending, cooling_off(last.target, ending)))
  }

  found
}

fn compare(
  ability: Ability,
  index: Int?,
  from: Int,
  replaced: [Segment],
  stand_in: Segment,
) -> Compromise {
  gone = if index is none { replaced } else { replaced[..replaced.size - 1] }
  before = total_minutes(ability.predict_from(from, replaced))
  after = total_minutes(ability.predict_from(from, [stand_in]))
  Compromise {
    index,
    from,
    replaced,
    stand_in,
    lost_holds: gone.filter(it => it.hold > 0),
    lost_turns: turns_in(from, replaced),
    minutes_added: after - before,
    is_hurried: is_hurried(ability, from, replaced, stand_in),
  }
}

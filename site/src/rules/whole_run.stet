// Finds how many programs would run a schedule without losing a segment.
import ./controller { Slots, most_programs }
import ./conversion { Conversion }
import ./cutting { Cutter }

// Each is the fewest programs, or none if the most that can be spared wouldn't do.
pub data WholeRun { linked: Int?, by_hand: Int? }

pub fn whole_run(conversion: Conversion, slots: Slots) -> WholeRun {
  spec size = conversion.merged.size
  claim every programs in 1..=most_programs {
    (result.linked is some(fewest) and fewest <= programs) == (size <= programs * slots)
  }

  spec whole = Cutter(conversion.merged, conversion.peak.degrees, slots, conversion.ability)
  claim every programs in 1..=most_programs {
    (result.by_hand is some(fewest) and fewest <= programs)
      == any cuts: List<Int> { whole.is_way(cuts, programs) and whole.kept(cuts) == size }
  }

  cutter = Cutter(conversion.merged, conversion.peak.degrees, slots, conversion.ability)
  linked = conversion.merged.size.ceil_div(slots)
  if linked > most_programs { return WholeRun { linked: none, by_hand: none } }

  // The best cuts lose nothing if any do, and then they're also the fewest.
  if cutter.best_cuts(most_programs) is some(cuts) and cutter.lost(cuts) == 0 {
    return WholeRun { linked, by_hand: cuts.size + 1 }
  }

  WholeRun { linked, by_hand: none }
}

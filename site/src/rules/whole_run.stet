// Finds how many programs would run a schedule without losing a segment.
import ./controller { Slots, most_programs }
import ./conversion { Conversion }
import ./cutting { Cutter }

// Each is the fewest programs, or none if the most that can be spared wouldn't do.
pub data WholeRun { linked: Int?, by_hand: Int? }

pub fn whole_run(conversion: Conversion, slots: Slots) -> WholeRun {
  linked = conversion.merged.size.ceil_div(slots)
  if linked > most_programs { return WholeRun { linked: none, by_hand: none } }

  // The best cuts lose nothing if any do, and then they're also the fewest.
  cutter = Cutter(conversion.merged, conversion.peak.degrees, slots, conversion.ability)
  if cutter.best_cuts(most_programs) is some(cuts) and cutter.lost(cuts) == 0 {
    return WholeRun { linked, by_hand: cuts.size + 1 }
  }

  WholeRun { linked, by_hand: none }
}

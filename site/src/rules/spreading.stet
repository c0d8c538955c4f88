// Fits a firing into the programs that the potter can spare.
import ./appraisal { Appraiser }
import ./controller { Controller }
import ./cutting { Cutter }
import ./fitting { Anchors, fit }
import ./segments { Segment }

// Gives each program's segments, or none if the essential ones don't fit.
pub fn spread(
  merged: [Segment],
  peak: Int,
  controller: Controller,
  appraiser: Appraiser,
) -> List<List<Segment>>? {
  match controller.join {
    :linked => {
      kept = try fit(merged, Anchors { peak }, controller.all_slots(), appraiser)
      fill_in_turn(kept, controller.slots)
    }
    :by_hand => {
      cutter = Cutter(merged, peak, controller.slots, appraiser.ability)
      fit_each(cutter, try cutter.best_cuts(controller.programs), appraiser)
    }
  }
}

fn fill_in_turn(segments: [Segment], slots: Int) -> List<List<Segment>> {
  var programs = List<List<Segment>>()
  for part in segments.chunks(slots) { programs.push(part) }
  programs
}

// A later program's fall is never appraised, so it doesn't matter that the appraiser would have it
// set out from the room.
fn fit_each(cutter: Cutter, cuts: [Int], appraiser: Appraiser) -> List<List<Segment>> {
  var programs = List<List<Segment>>()
  for program in 0..=cuts.size {
    (start, end) = cutter.span(cuts, program)
    kept = fit(cutter.merged[start..end], cutter.anchors(start, end), cutter.slots, appraiser)
      else panic("the cuts leave room for the essential segments")
    programs.push(kept)
  }

  programs
}

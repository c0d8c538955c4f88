// Chooses where to cut a firing into programs that are started by hand. A cut is the index of the
// fall that begins a program. What a program loses can be counted without fitting it, and there
// are at most three cuts, so every way is tried.
import ./controller { Slots }
import ./falls { windows_in }
import ./fitting { Anchors, is_essential }
import ./prediction { Ability }
import ./segments { Segment }

// `windows` has each segment's window, or none if it isn't a fall.
pub data Cutter { merged: List<Segment>, windows: List<Int?>, peak: Int, slots: Slots }

pub fn Cutter.new(merged: [Segment], peak: Int, slots: Slots, ability: Ability) -> Cutter {
  Cutter { merged, windows: windows_in(merged, ability), peak, slots }
}

// Returns none if no way has room for the essential segments.
pub fn Cutter.best_cuts(self, programs: Int) -> List<Int>? { @best_after([], programs) }

// Gives the best of the ways that begin with these cuts.
fn Cutter.best_after(self, cuts: [Int], programs: Int) -> List<Int>? {
  (start, end) = @span(cuts, cuts.size)
  var best: List<Int>? = if @has_room(start, end) { cuts } else { none }
  if cuts.size + 1 >= programs { return best }
  for cut in start + 1..end {
    if @windows[cut] is none or not @has_room(start, cut) { continue }
    found = @best_after(cuts + [cut], programs) else continue
    if best is some(other) and @rank(other) <= @rank(found) { continue }
    best = found
  }

  best
}

// The lowest rank is the best.
fn Cutter.rank(self, cuts: [Int]) -> (Int, Int, Int, Int, Int, Int) {
  shortest = cuts.filter_map(cut => @windows[cut]).min() else 0
  (first, second, third) = (cuts.get(0) else 0, cuts.get(1) else 0, cuts.get(2) else 0)
  (@lost(cuts), cuts.size, -shortest, -first, -second, -third)
}

// Counts the segments that fitting will have to take out.
pub fn Cutter.lost(self, cuts: [Int]) -> Int {
  var lost = 0
  for program in 0..=cuts.size {
    (start, end) = @span(cuts, program)
    lost += max(0, end - start - @slots)
  }

  lost
}

fn Cutter.has_room(self, start: Int, end: Int) -> Bool {
  anchors = @anchors(start, end)
  @merged[start..end].count(it => is_essential(it, anchors)) <= @slots
}

// Gives the start and the end of the merged segments that a program stands for.
pub fn Cutter.span(self, cuts: [Int], program: Int) -> (Int, Int) {
  (cuts.get(program - 1) else 0, cuts.get(program) else @merged.size)
}

pub fn Cutter.anchors(self, start: Int, end: Int) -> Anchors {
  Anchors {
    peak: @peak,
    opening: if start > 0 { @merged[start].last_step } else { none },
    closing: if end < @merged.size { @merged[end - 1].last_step } else { none },
  }
}

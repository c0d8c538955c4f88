// Chooses where to cut a firing into programs that are started by hand. A cut is the index of the
// fall that begins a program. What a program loses can be counted without fitting it, and there
// are at most three cuts, so every way is tried.
import ./controller { ProgramCount, Slots, most_programs }
import ./falls { windows_in }
import ./fitting { Anchors, is_essential }
import ./prediction { Ability }
import ./segments { Segment, is_in_order, steps_ascend }

part proofs/cutting

// `windows` has each segment's window, or none if it isn't a fall.
pub data Cutter { merged: List<Segment>, windows: List<Int?>, peak: Int, slots: Slots }
  where merged.size > 0 and windows.size == merged.size

pub fn Cutter.new(merged: [Segment], peak: Int, slots: Slots, ability: Ability) -> Cutter {
  claim result.merged == merged and result.peak == peak and result.slots == slots
  claim result.windows == windows_in(merged, ability)

  Cutter { merged, windows: windows_in(merged, ability), peak, slots }
}

// Returns none if no way has room for the essential segments.
pub fn Cutter.best_cuts(self, programs: ProgramCount) -> List<Int>? {
  claim if result is some(cuts) { @is_way(cuts, programs) }
  claim every other: List<Int> {
    if @is_way(other, programs) { result is some(cuts) and not @is_better(other, cuts) }
  }

  best = @best_after([], programs)
  prove every other: List<Int> {
    if @is_way(other, programs) { best is some(cuts) and not @is_better(other, cuts) }
  } by {
    if best is some(cuts) and @is_way(other, programs) { better_ranks_higher(self, other, cuts) }
  }

  best
}

// Gives the best of the ways that begin with these cuts.
fn Cutter.best_after(self, cuts: [Int], programs: ProgramCount) -> List<Int>? {
  proved require @can_begin(cuts, programs)
  claim if result is some(best) { @is_way(best, programs) }
  claim every other: List<Int> {
    if @is_way(other, programs) and begins_with(other, cuts) {
      result is some(best) and @rank(best) >= @rank(other)
    }
  }

  (start, end) = @span(cuts, cuts.size)
  var best: List<Int>? = if @has_room(start, end) { cuts } else { none }
  if cuts.size + 1 >= programs { return best }
  for cut in start + 1..end {
    invariant if best is some(it) { @is_way(it, programs) }
    invariant every other: List<Int> {
      is_tried = other.size == cuts.size or other.get(cuts.size) is some(next) and next < cut
      if @is_way(other, programs) and begins_with(other, cuts) and is_tried {
        best is some(it) and @rank(it) >= @rank(other)
      }
    }

    if @windows[cut] is none or not @has_room(start, cut) { continue }
    found = @best_after(cuts + [cut], programs) else continue
    if best is some(other) and @rank(other) >= @rank(found) { continue }
    best = found
  }

  best
}

// The highest rank is the best.
fn Cutter.rank(self, cuts: [Int]) -> (Int, Int, Int, Int, Int, Int) {
  proved require @is_way(cuts, most_programs)
  claim never panics

  (first, second, third) = (cuts.get(0) else 0, cuts.get(1) else 0, cuts.get(2) else 0)
  (-@lost(cuts), -cuts.size, @shortest_window(cuts), first, second, third)
}

fn Cutter.shortest_window(self, cuts: [Int]) -> Int {
  proved require @is_way(cuts, most_programs)
  claim never panics

  cuts.map(cut => @windows[cut] else panic("each cut is at a fall")).min() else 0
}

// Counts the segments that fitting will have to take out.
pub fn Cutter.lost(self, cuts: [Int]) -> Int {
  proved require @is_way(cuts, most_programs)
  claim never panics
  claim result == @merged.size - @kept(cuts)

  var lost = 0
  for program in 0..=cuts.size {
    invariant lost
      == if program == 0 {
        0
      } else {
        end = cuts.get(program - 1) else @merged.size
        end - @kept_before(cuts[..program - 1], end)
      }

    (start, end) = @span(cuts, program)
    lost += max(0, end - start - @slots)
  }

  lost
}

fn Cutter.has_room(self, start: Int, end: Int) -> Bool {
  anchors = @anchors(start, end)
  @merged[start..end].count(it => is_essential(it, anchors)) <= @slots
}

// Gives the start and the end of the merged segments that a program stands for.
pub fn Cutter.span(self, cuts: [Int], program: Int) -> (Int, Int) {
  (cuts.get(program - 1) else 0, cuts.get(program) else @merged.size)
}

pub fn Cutter.anchors(self, start: Int, end: Int) -> Anchors {
  require 0 <= start < end <= @merged.size

  // A program can't lose a protected hold, a visit to the peak or a segment beside a cut.
  claim every i in start..end {
    is_beside_cut = (i == start and start > 0) or (i + 1 == end and end < @merged.size)
    if is_in_order(@merged) {
      is_essential(@merged[i], result)
        == (@merged[i].is_protected or @merged[i].target == @peak or is_beside_cut)
    }
  }

  proof if is_in_order(@merged) { steps_ascend(@merged) }
  Anchors {
    peak: @peak,
    opening: if start > 0 { @merged[start].last_step } else { none },
    closing: if end < @merged.size { @merged[end - 1].last_step } else { none },
  }
}

// Every program after the first begins with a fall, and each has room for what it can't lose.
pub spec fn Cutter.is_way(self, cuts: [Int], programs: Int) -> Bool {
  @can_begin(cuts, programs) and @can_hold(cuts.last() else 0, @merged.size)
}

// The same, for all but the last program.
spec fn Cutter.can_begin(self, cuts: [Int], programs: Int) -> Bool {
  cuts.size < programs and every i, cut in cuts {
    0 < cut < @merged.size and @windows[cut] is not none and @can_hold(cuts.get(i - 1) else 0, cut)
  }
}

spec fn Cutter.can_hold(self, start: Int, end: Int) -> Bool {
  0 <= start < end <= @merged.size
    and @merged[start..end].count(it => is_essential(it, @anchors(start, end))) <= @slots
}

pub spec fn Cutter.is_better(self, cuts: [Int], other: [Int]) -> Bool {
  if @kept(cuts) != @kept(other) { return @kept(cuts) > @kept(other) }
  if cuts.size != other.size { return cuts.size < other.size }
  if @is_more_rushed(other, cuts) { return true }
  if @is_more_rushed(cuts, other) { return false }
  any i in 0..cuts.size {
    cuts[i] > other[i] and every j in 0..i { cuts[j] == other[j] }
  }
}

// Counts the segments that the programs have between them.
pub spec fn Cutter.kept(self, cuts: [Int]) -> Int { @kept_before(cuts, @merged.size) }

spec fn Cutter.kept_before(self, cuts: [Int], end: Int) -> Int {
  claim result <= end and result <= (cuts.size + 1) * @slots

  start = cuts.last() else return min(end, @slots)
  @kept_before(cuts[..cuts.size - 1], start) + min(end - start, @slots)
}

// One of these cuts has a shorter window than any of the others.
spec fn Cutter.is_more_rushed(self, cuts: [Int], other: [Int]) -> Bool {
  any cut in cuts {
    every it in other { (@windows[cut] else 0) < (@windows[it] else 0) }
  }
}

spec fn begins_with(cuts: [Int], first: [Int]) -> Bool {
  first.size <= cuts.size and every i, cut in first { cuts[i] == cut }
}

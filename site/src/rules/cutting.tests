import ./kiln { Typical }
import ./shorthand { numbered, rings, rush }

fn cuts_in_rings(programs: Int, slots: Slots) -> List<Int>? {
  Cutter(rings(), 1280, slots, Ability(Typical.studio.kiln(), :celsius)).best_cuts(programs)
}

test "the rings are cut at their longest windows, and no more often than they need" {
  expect cuts_in_rings(1, 8) == some([])
  expect cuts_in_rings(4, 13) == some([])
  expect cuts_in_rings(2, 8) == [6] and cuts_in_rings(4, 8) == [6]
  expect cuts_in_rings(2, 6) == [6]
  expect cuts_in_rings(4, 4) == [3, 6, 10]
  expect cuts_in_rings(2, 3) is none
}

// None of these segments is essential, unless it's beside a cut.
fn cuts_among(windows: List<Int?>, programs: Int, slots: Slots) -> List<Int>? {
  merged = numbered(windows.map(_ => rush(900)))
  Cutter { merged, windows, peak: 1280, slots }.best_cuts(programs)
}

test "a segment counts for more than a program, and a program for more than a window" {
  expect cuts_among([none, 90, 10, 90], 2, 2) == [2]
  expect cuts_among([none, 90, 10, 90], 4, 2) == [2]
  expect cuts_among([none, 90, none, 90], 4, 2) == [1, 3]
}

test "only the shortest window counts, and after that the latest cuts" {
  expect cuts_among([none, none, 90, 20, none, 10, none, none], 3, 3) == [3, 5]
  expect cuts_among([none, none, 90, 20, none, 30, none, none], 3, 3) == [2, 5]
}

// These have few values, so that ways often tie.
type Window = Int where 10 <= it <= 12
type Kind = bare | flexible | protected | peak
type Drawn = List<(Kind, Window?)> where 1 <= it.size <= 11

// Tries every set of segments as the cuts, and then narrows those down by one rule at a time.
fn best_by_trial(drawn: Drawn, programs: Int, slots: Int) -> List<Int>? {
  var ways = List<(List<Int>, Int)>()
  for choice in 0..1 << (drawn.size - 1) {
    cuts = List.filled_by(drawn.size, i => i).filter(i => i > 0 and (choice >> (i - 1)) & 1 == 1)
    if cuts.size >= programs or cuts.any(i => drawn[i].1 is none) { continue }
    var size = 0, needed = 0, lost = 0, fits = true
    for i, (kind, _) in drawn {
      if cuts.has(i) { (size, needed) = (0, 0) }
      size += 1
      if kind is :protected | :peak or cuts.has(i) or cuts.has(i + 1) { needed += 1 }
      if size > slots { lost += 1 }
      if needed > slots { fits = false }
    }

    if fits { ways.push((cuts, lost)) }
  }

  least_lost = try ways.map(it => it.1).min()
  var best = ways.filter(it => it.1 == least_lost).map(it => it.0)
  fewest_cuts = best.map(it => it.size).min()
  best.retain(it => it.size == fewest_cuts)
  for window in [12, 11, 10] {
    long_enough = best.filter(it => it.all(i => drawn[i].1 is some(own) and own >= window))
    if not long_enough.is_empty() { return long_enough.max() }
  }

  panic("every window is at least 10")
}

test "the cuts are the best of every way that there is" (drawn: Drawn) {
  merged = numbered(drawn.map(((kind, _)) => match kind {
    :bare => rush(900)
    :flexible => rush(900, hold: 5)
    :protected => rush(900, 5, true)
    :peak => rush(1280)
  }))

  for slots in 1..=5 {
    cutter = Cutter { merged, windows: drawn.map(it => it.1), peak: 1280, slots }
    for programs in 1..=4 {
      expect cutter.best_cuts(programs) == best_by_trial(drawn, programs, slots)
    }
  }
}

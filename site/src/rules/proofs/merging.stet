// The lemmas behind the claims in merging.stet.
part of merging

proof fn needs_are_kept(given: [Segment], merged: [Segment], next: Segment, room: Int, peak: Int) {
  require has_needs_of(given, merged, peak) and is_ceiling(peak, merged + [next], room)

  spec last = merged.size - 1
  claim if last >= 0 and joined(start_of(merged, last, room), merged[last], next) is some(both) {
    has_needs_of(given + [next], merged[..last] + [both], peak)
  } else {
    has_needs_of(given + [next], merged + [next], peak)
  }
}

proof fn moves_join(from: Int, middle: Int, to: Int, speed: Speed) {
  require from <= middle <= to or from >= middle >= to
  claim moves(from, middle, speed) + moves(middle, to, speed) == moves(from, to, speed)
}

proof fn stays_join(target: Int, first: Int, second: Int) {
  require first >= 0 and second >= 0
  claim stays(target, first) + stays(target, second) == stays(target, first + second)
}

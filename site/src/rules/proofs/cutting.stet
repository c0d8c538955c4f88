// The lemmas behind the claims in cutting.stet.
part of cutting

proof fn better_ranks_higher(cutter: Cutter, cuts: List<Int>, other: List<Int>) {
  require cutter.is_way(cuts, most_programs) and cutter.is_way(other, most_programs)
  claim if cutter.is_better(cuts, other) { cutter.rank(cuts) > cutter.rank(other) }

  if cuts.size == other.size and cuts.size > 0 { rushed_is_shorter(cutter, other, cuts) }
}

proof fn rushed_is_shorter(cutter: Cutter, cuts: List<Int>, other: List<Int>) {
  require cutter.is_way(cuts, most_programs) and cutter.is_way(other, most_programs)
  require cuts.size > 0 and other.size > 0
  claim cutter.is_more_rushed(cuts, other)
    == (cutter.shortest_window(cuts) < cutter.shortest_window(other))
}

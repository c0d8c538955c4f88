// The lemmas behind the claims in spreading.stet.
part of spreading

// What's true of each stretch that was fitted is true of them end to end.
proof fn fitted_parts_join(
  merged: [Segment],
  start: Int,
  end: Int,
  before: [Segment],
  part: [Segment],
  peak: Int,
  fastest: Int,
) {
  require 0 <= start < end <= merged.size and is_in_order(merged) and part.size > 0
  require is_fitted_from(merged[..start], before, peak, fastest)
  require is_fitted_from(merged[start..end], part, peak, fastest)
  require steps_in(before) == merged[start].first_step
  claim is_fitted_from(merged[..end], before + part, peak, fastest)
}

// Gives the prover the cuts that `is_best_cut` asks for.
proof fn these_cuts_are_best(
  programs: [List<Segment>],
  cutter: Cutter,
  cuts: List<Int>,
  spare: Int,
) {
  require follows_best(programs, cutter, cuts, spare)
  claim is_best_cut(programs, cutter, spare)
}

// The proof of what corrections rest on, if they come without a warning.
part of plate

// Corrections come without a warning just when they rest on most of the marks and on no far one,
// those marks were the clear choice and span half of the layout, and a press could be set by them.
// This follows from the claims on `solve`, but doesn't use `first_reason`, so a slip there would
// show.
pub proof fn unwarned_corrections_are_sound(pairs: [Pair], box: LayoutBox, tolerance: Microns) {
  claim if solve(pairs, box, tolerance) returns :solved(solution) {
    (solution.doubt() is none)
      == (2 * solution.kept.size > pairs.size
        and solution.kept.all(pair => is_within(tolerance, exact(solution.fitted), pair))
        and is_clear_choice(solution.kept, pairs, tolerance)
        and spans_half(solution.kept, box)
        and is_within_limits(solution.correction))
  }
}

// Whether no other marks could have been kept with nearly as good a reason. A large plate's sets
// aren't all tried, so it has to keep three quarters of its marks.
spec fn is_clear_choice(kept: [Pair], pairs: [Pair], tolerance: Microns) -> Bool {
  if is_small(pairs) {
    every set: List<Pair> { not is_rival(set, kept, pairs, tolerance) }
  } else {
    4 * kept.size >= 3 * pairs.size
  }
}

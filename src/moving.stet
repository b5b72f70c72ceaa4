// The proof that moving and turning the scan can't change which marks a small plate keeps, if they
// give no reason for a warning. None of this is built into the program.
part of plate

pub proof fn motion_keeps_marks(
  pairs: [Pair],
  moved: [Pair],
  motion: fit.Similarity,
  box: LayoutBox,
  tolerance: Microns,
) {
  require is_small(pairs), are_moved(pairs, moved, motion)
  claim if solve(pairs, box, tolerance) returns outcome {
    if solve(moved, box, tolerance) returns moved_outcome {
      if outcome is :solved(solution) and has_good_marks(solution) {
        moved_outcome is :solved(other)
          and has_good_marks(other)
          and are_moved(solution.kept, other.kept, motion)
          and fit.is_moved_fit(exact(solution.fitted), exact(other.fitted), motion)
      }
    }
  }

  if solve(pairs, box, tolerance) returns :solved(solution) and has_good_marks(solution) {
    winner = beside(best_fit(solution.kept), pairs, moved, tolerance)
    trusted_is_winner(pairs, box, tolerance)  // Good marks beat every other set.
    winner_moves(solution.kept, pairs, moved, motion, tolerance)
    winner_is_kept(winner, moved, box, tolerance)
    fit.fit_moves(solution.kept, winner, motion)
    span_stays(solution.kept, winner, motion, box)
  }
}

proof fn span_stays(pairs: [Pair], moved: [Pair], motion: fit.Similarity, box: LayoutBox) {
  require are_moved(pairs, moved, motion), spans_half(pairs, box)
  claim spans_half(moved, box)
}

// The marks of `moved` that are in the same places as those of `pairs` that are near `s`.
spec fn beside(s: fit.Similarity, pairs: [Pair], moved: [Pair], tolerance: Microns) -> [Pair] {
  if pairs.size == 0 or moved.size != pairs.size { return [] }
  last = pairs.size - 1
  earlier = beside(s, pairs[..last], moved[..last], tolerance)
  if is_within(tolerance, s, pairs[last]) { earlier + [moved[last]] } else { earlier }
}

proof fn beside_is_moved(
  s: fit.Similarity,
  pairs: [Pair],
  moved: [Pair],
  motion: fit.Similarity,
  tolerance: Microns,
) {
  require are_moved(pairs, moved, motion)
  claim are_moved(
    pairs.filter(pair => is_within(tolerance, s, pair)),
    beside(s, pairs, moved, tolerance),
    motion,
  )

  if pairs.size > 0 {
    beside_is_moved(s, pairs[..pairs.size - 1], moved[..pairs.size - 1], motion, tolerance)
  }
}

proof fn moved_set_agrees(
  set: [Pair],
  pairs: [Pair],
  moved: [Pair],
  motion: fit.Similarity,
  tolerance: Microns,
) {
  require are_moved(pairs, moved, motion), agrees(set, pairs, tolerance)

  spec other = beside(best_fit(set), pairs, moved, tolerance)
  claim are_moved(set, other, motion) and agrees(other, moved, tolerance)
  claim best_fit(other).divisor == best_fit(set).divisor
  claim squared_error(best_fit(other), other) == squared_error(best_fit(set), set)

  beside_is_moved(best_fit(set), pairs, moved, motion, tolerance)
  fit.fit_moves(set, other, motion)
  fit.distances_stay(best_fit(set), best_fit(other), set, other, motion, tolerance)
  fit.distances_stay(best_fit(set), best_fit(other), pairs, moved, motion, tolerance)
  fit.motion_has_one_result(
    set,
    other,
    moved.filter(pair => is_within(tolerance, best_fit(other), pair)),
    motion,
  )
}

proof fn winner_moves(
  kept: [Pair],
  pairs: [Pair],
  moved: [Pair],
  motion: fit.Similarity,
  tolerance: Microns,
) {
  require are_moved(pairs, moved, motion), is_clear_winner(kept, pairs, tolerance)

  spec winner = beside(best_fit(kept), pairs, moved, tolerance)
  claim are_moved(kept, winner, motion) and is_clear_winner(winner, moved, tolerance)

  moved_set_agrees(kept, pairs, moved, motion, tolerance)
  fit.rule_stays(kept, winner, motion)
  fit.motion_reverses(pairs, moved, motion)

  // A larger set or a rival could be moved back, and would be one there too.
  prove every set: List<Pair> {
    if agrees(set, moved, tolerance) {
      set.size <= winner.size and not is_rival(set, winner, moved, tolerance)
    }
  } by {
    back = beside(best_fit(set), moved, pairs, tolerance)
    moved_set_agrees(set, moved, pairs, fit.inverted(motion), tolerance)
    prove back.size <= kept.size and not is_rival(back, kept, pairs, tolerance)
    if back == kept { fit.motion_has_one_result(kept, set, winner, motion) }
  }
}

// The proof that with a key, moving and turning the whole scan can't change a small plate's advice,
// if it comes without a warning.
part of register

import ../exhaustive { agrees, is_rival }
import ../fit { best_fit, is_within, squared_error }
import ../marks { spans_half }
import ../plate { has_good_marks, is_clear_winner, is_small }
import ../rounding

pub proof fn scan_position_is_ignored(
  scan: Scan,
  moved: Scan,
  motion: Similarity,
  name: Text,
  limit: Microns,
  box: LayoutBox,
  tolerance: Microns,
) {
  require is_small(scan.key), fit.are_moved(scan.key, moved.key, motion)
  require is_small(scan.own), fit.are_moved(scan.own, moved.own, motion)
  claim gets_same_advice(scan, moved, name, limit, box, tolerance)

  motion_keeps_marks(scan.key, moved.key, motion, box, tolerance)
  motion_keeps_marks(scan.own, moved.own, motion, box, tolerance)
  motion_keeps_count(scan.own, scan.key, moved.own, moved.key, motion)
  if plate.solve(scan.key, box, tolerance) returns :solved(key)
      and has_good_marks(key)
      and plate.solve(scan.own, box, tolerance) returns :solved(own)
      and has_good_marks(own)
      and plate.solve(moved.key, box, tolerance) returns :solved(moved_key)
      and plate.solve(moved.own, box, tolerance) returns :solved(moved_own) {
    // The plates keep the same marks, so as many are kept on both.
    motion_keeps_count(own.kept, key.kept, moved_own.kept, moved_key.kept, motion)
    s = exact(key.fitted)
    fit.motion_cancels(
      exact(own.fitted),
      exact(moved_own.fitted),
      s,
      exact(moved_key.fitted),
      motion,
    )
    rounding.one_root_is_nearest(
      1_000_000 + key.correction.size.value(),
      1_000_000 + moved_key.correction.size.value(),
      (1_000_000 * s.divisor) * (1_000_000 * s.divisor),
      s.a * s.a + s.b * s.b,
    )
  }

  prove is_placed_alike(scan, moved, box, tolerance)
  same_placing_same_advice(scan, moved, name, limit, box, tolerance)
}

// If a plate's marks give no reason for a warning, it keeps the same ones, and its fit moves with
// them.
proof fn motion_keeps_marks(
  pairs: [Pair],
  moved: [Pair],
  motion: Similarity,
  box: LayoutBox,
  tolerance: Microns,
) {
  require is_small(pairs), fit.are_moved(pairs, moved, motion)
  claim if plate.solve(pairs, box, tolerance) returns outcome {
    if plate.solve(moved, box, tolerance) returns moved_outcome {
      if outcome is :solved(solution) and has_good_marks(solution) {
        moved_outcome is :solved(other)
          and has_good_marks(other)
          and fit.are_moved(solution.kept, other.kept, motion)
          and fit.is_moved_fit(exact(solution.fitted), exact(other.fitted), motion)
      }
    }
  }

  if plate.solve(pairs, box, tolerance) returns :solved(solution) and has_good_marks(solution) {
    winner = beside(best_fit(solution.kept), pairs, moved, tolerance)
    plate.good_marks_are_winner(pairs, box, tolerance)  // Good marks beat every other set.
    winner_moves(solution.kept, pairs, moved, motion, tolerance)
    plate.winner_is_kept(winner, moved, box, tolerance)
    fit.fit_moves(solution.kept, winner, motion)
    span_stays(solution.kept, winner, motion, box)
  }
}

proof fn span_stays(pairs: [Pair], moved: [Pair], motion: Similarity, box: LayoutBox) {
  require fit.are_moved(pairs, moved, motion), spans_half(pairs, box)
  claim spans_half(moved, box)
}

// The marks of `moved` that are in the same places as those of `pairs` that are near `s`.
spec fn beside(s: Similarity, pairs: [Pair], moved: [Pair], tolerance: Microns) -> [Pair] {
  if pairs.size == 0 or moved.size != pairs.size { return [] }
  last = pairs.size - 1
  earlier = beside(s, pairs[..last], moved[..last], tolerance)
  if is_within(tolerance, s, pairs[last]) { earlier + [moved[last]] } else { earlier }
}

proof fn beside_is_moved(
  s: Similarity,
  pairs: [Pair],
  moved: [Pair],
  motion: Similarity,
  tolerance: Microns,
) {
  require fit.are_moved(pairs, moved, motion)
  claim fit.are_moved(
    pairs.filter(pair => is_within(tolerance, s, pair)),
    beside(s, pairs, moved, tolerance),
    motion,
  )

  if pairs.size > 0 {
    beside_is_moved(s, pairs[..pairs.size - 1], moved[..pairs.size - 1], motion, tolerance)
  }
}

proof fn moved_set_agrees(
  set: [Pair],
  pairs: [Pair],
  moved: [Pair],
  motion: Similarity,
  tolerance: Microns,
) {
  require fit.are_moved(pairs, moved, motion), agrees(set, pairs, tolerance)

  spec other = beside(best_fit(set), pairs, moved, tolerance)
  claim fit.are_moved(set, other, motion) and agrees(other, moved, tolerance)
  claim best_fit(other).divisor == best_fit(set).divisor
  claim squared_error(best_fit(other), other) == squared_error(best_fit(set), set)

  beside_is_moved(best_fit(set), pairs, moved, motion, tolerance)
  fit.fit_moves(set, other, motion)
  fit.distances_stay(best_fit(set), best_fit(other), set, other, motion, tolerance)
  fit.distances_stay(best_fit(set), best_fit(other), pairs, moved, motion, tolerance)
  fit.motion_has_one_result(
    set,
    other,
    moved.filter(pair => is_within(tolerance, best_fit(other), pair)),
    motion,
  )
}

proof fn winner_moves(
  kept: [Pair],
  pairs: [Pair],
  moved: [Pair],
  motion: Similarity,
  tolerance: Microns,
) {
  require fit.are_moved(pairs, moved, motion), is_clear_winner(kept, pairs, tolerance)

  spec winner = beside(best_fit(kept), pairs, moved, tolerance)
  claim fit.are_moved(kept, winner, motion) and is_clear_winner(winner, moved, tolerance)

  moved_set_agrees(kept, pairs, moved, motion, tolerance)
  fit.rule_stays(kept, winner, motion)
  fit.motion_reverses(pairs, moved, motion)

  // A larger set or a rival could be moved back, and would be one there too.
  prove every set: List<Pair> {
    if agrees(set, moved, tolerance) {
      set.size <= winner.size and not is_rival(set, winner, moved, tolerance)
    }
  } by {
    back = beside(best_fit(set), moved, pairs, tolerance)
    moved_set_agrees(set, moved, pairs, fit.inverted(motion), tolerance)
    prove back.size <= kept.size and not is_rival(back, kept, pairs, tolerance)
    if back == kept { fit.motion_has_one_result(kept, set, winner, motion) }
  }
}

proof fn motion_keeps_count(
  own: [Pair],
  key: [Pair],
  moved_own: [Pair],
  moved_key: [Pair],
  motion: Similarity,
) {
  require fit.are_moved(own, moved_own, motion), fit.are_moved(key, moved_key, motion)
  claim shared_count(moved_own, moved_key) == shared_count(own, key)

  if own.size > 0 {
    last = own.size - 1
    motion_keeps_count(own[..last], key, moved_own[..last], moved_key, motion)
  }
}

// The proof that a small plate's marks, if they give no reason for a warning, beat every other set,
// and that any such set is the one that's kept.
part of plate

// Whether the marks of a plate with up to 12 give no reason for a warning.
pub spec fn has_good_marks(solution: Solution) -> Bool {
  solution.flagged.is_empty()
    and solution.dropped.size < solution.kept.size
    and not solution.has_rival
    and not solution.is_narrow
}

// Whether `kept` agrees and meets the three-mark rule, and no other set comes near it.
pub spec fn is_clear_winner(kept: [Pair], pairs: [Pair], tolerance: Microns) -> Bool {
  agrees(kept, pairs, tolerance) and meets_three_mark_rule(kept) and every set: List<Pair> {
    if agrees(set, pairs, tolerance) {
      set.size <= kept.size and not is_rival(set, kept, pairs, tolerance)
    }
  }
}

pub proof fn good_marks_are_winner(pairs: [Pair], box: LayoutBox, tolerance: Microns) {
  require is_small(pairs)
  claim if solve(pairs, box, tolerance) returns outcome {
    if outcome is :solved(solution) and has_good_marks(solution) {
      is_clear_winner(solution.kept, pairs, tolerance)
    }
  }
}

pub proof fn winner_is_kept(kept: [Pair], pairs: [Pair], box: LayoutBox, tolerance: Microns) {
  require is_small(pairs), is_clear_winner(kept, pairs, tolerance)
  claim if solve(pairs, box, tolerance) returns outcome {
    outcome is :solved(solution) and solution.kept == kept and solution.flagged.is_empty()
  }

  prove every set: List<Pair> {
    if agrees(set, pairs, tolerance) and set != kept { beats(kept, set) }
  } by {
    exhaustive.rival_or_beaten(set, kept, pairs, tolerance)
  }

  // So the claim on `solve` applies, that far marks are dropped and not flagged.
  prove beats_every_line(kept, pairs, tolerance)
}

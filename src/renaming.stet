// The proof that labels can't change corrections that come without a warning. None of this is built
// into the program.
part of plate

// Whether two lists have the same marks, apart from their labels and their order.
pub spec fn are_same_marks(pairs: [Pair], renamed: [Pair]) -> Bool {
  is_permutation(pairs.map(pair => unlabeled(pair)), renamed.map(pair => unlabeled(pair)))
}

pub spec fn unlabeled(pair: Pair) -> Pair { Pair { ..pair, label: "" } }

pub proof fn labels_are_ignored(
  pairs: [Pair],
  renamed: [Pair],
  box: LayoutBox,
  tolerance: Microns,
) {
  require is_small(pairs), are_same_marks(pairs, renamed)
  claim if solve(pairs, box, tolerance) returns outcome {
    if solve(renamed, box, tolerance) returns renamed_outcome {
      if outcome is :solved(solution) and solution.doubt() is none {
        renamed_outcome is :solved(other)
          and other.doubt() is none
          and other.correction == solution.correction
      }
    }
  }

  labels_keep_fit(pairs, renamed, box, tolerance)
}

// Whether the marks of a plate with up to 12 give no reason for a warning.
pub spec fn has_good_marks(solution: Solution) -> Bool {
  solution.flagged.is_empty()
    and solution.dropped.size < solution.kept.size
    and not solution.has_rival
    and not solution.is_narrow
}

pub proof fn labels_keep_fit(pairs: [Pair], renamed: [Pair], box: LayoutBox, tolerance: Microns) {
  require is_small(pairs), are_same_marks(pairs, renamed)
  claim if solve(pairs, box, tolerance) returns outcome {
    if solve(renamed, box, tolerance) returns renamed_outcome {
      if outcome is :solved(solution) and has_good_marks(solution) {
        renamed_outcome is :solved(other)
          and has_good_marks(other)
          and other.fitted == solution.fitted
          and other.correction == solution.correction
      }
    }
  }

  same_marks_fit_alike(pairs, renamed)
  if solve(pairs, box, tolerance) returns outcome {
    if solve(renamed, box, tolerance) returns renamed_outcome {
      if outcome is :solved(solution) and has_good_marks(solution) {
        trusted_is_winner(pairs, box, tolerance)
        winner_has_twin(solution.kept, pairs, renamed, tolerance)
        winner_is_kept(twin(solution.kept, renamed, tolerance), renamed, box, tolerance)
        twin_agrees(solution.kept, pairs, renamed, tolerance)
        same_marks_span_alike(solution.kept, twin(solution.kept, renamed, tolerance), box)
        if renamed_outcome is :solved(other) {
          same_fit(solution.fitted, other.fitted)
          prove other.correction == solution.correction
          prove has_good_marks(other)
        }
      }
    }
  }
}

// Whether `kept` agrees and meets the three-mark rule, and no other set comes near it.
spec fn is_clear_winner(kept: [Pair], pairs: [Pair], tolerance: Microns) -> Bool {
  agrees(kept, pairs, tolerance) and meets_three_mark_rule(kept) and every set: List<Pair> {
    if agrees(set, pairs, tolerance) {
      set.size <= kept.size and not is_rival(set, kept, pairs, tolerance)
    }
  }
}

proof fn trusted_is_winner(pairs: [Pair], box: LayoutBox, tolerance: Microns) {
  require is_small(pairs)
  claim if solve(pairs, box, tolerance) returns outcome {
    if outcome is :solved(solution) and has_good_marks(solution) {
      is_clear_winner(solution.kept, pairs, tolerance)
    }
  }
}

proof fn winner_is_kept(kept: [Pair], pairs: [Pair], box: LayoutBox, tolerance: Microns) {
  require is_small(pairs), is_clear_winner(kept, pairs, tolerance)
  claim if solve(pairs, box, tolerance) returns outcome {
    outcome is :solved(solution) and solution.kept == kept and solution.flagged.is_empty()
  }

  prove every set: List<Pair> {
    if agrees(set, pairs, tolerance) and set != kept { beats(kept, set) }
  } by {
    exhaustive.rival_or_beaten(set, kept, pairs, tolerance)
  }

  prove beats_every_line(kept, pairs, tolerance)
}

// The marks of `renamed` that stand for those of a set that agrees.
spec fn twin(set: [Pair], renamed: [Pair], tolerance: Microns) -> [Pair] {
  renamed.filter(pair => is_within(tolerance, best_fit(set), pair))
}

proof fn winner_has_twin(kept: [Pair], pairs: [Pair], renamed: [Pair], tolerance: Microns) {
  require are_same_marks(pairs, renamed), is_clear_winner(kept, pairs, tolerance)
  claim is_clear_winner(twin(kept, renamed, tolerance), renamed, tolerance)
  claim fit_alike(kept, twin(kept, renamed, tolerance))

  twin_agrees(kept, pairs, renamed, tolerance)
  winner = twin(kept, renamed, tolerance)
  prove every set: List<Pair> {
    if agrees(set, renamed, tolerance) {
      set.size <= winner.size and not is_rival(set, winner, renamed, tolerance)
    }
  } by {
    twin_agrees(set, renamed, pairs, tolerance)
    prove not is_rival(twin(set, pairs, tolerance), kept, pairs, tolerance)
  }
}

proof fn twin_agrees(set: [Pair], pairs: [Pair], renamed: [Pair], tolerance: Microns) {
  require are_same_marks(pairs, renamed), agrees(set, pairs, tolerance)
  claim agrees(twin(set, renamed, tolerance), renamed, tolerance)
  claim fit_alike(set, twin(set, renamed, tolerance))
  claim are_same_marks(set, twin(set, renamed, tolerance))

  s = best_fit(set)
  filter_ignores_labels(pairs, s, tolerance)
  filter_ignores_labels(renamed, s, tolerance)
  permutation_filter(
    pairs.map(pair => unlabeled(pair)),
    renamed.map(pair => unlabeled(pair)),
    pair => is_within(tolerance, s, pair),
  )
  same_marks_fit_alike(set, twin(set, renamed, tolerance))
}

proof fn filter_ignores_labels(pairs: [Pair], s: fit.Similarity, tolerance: Microns) {
  claim pairs.filter(pair => is_within(tolerance, s, pair)).map(pair => unlabeled(pair))
    == pairs.map(pair => unlabeled(pair)).filter(pair => is_within(tolerance, s, pair))

  if pairs.size > 0 { filter_ignores_labels(pairs[..pairs.size - 1], s, tolerance) }
}

// Whether two sets are alike in all that they're judged by.
spec fn fit_alike(set: [Pair], other: [Pair]) -> Bool {
  set.size == other.size
    and meets_three_mark_rule(set) == meets_three_mark_rule(other)
    and has_fit(set) == has_fit(other)
    and best_fit(set) == best_fit(other)
    and squared_error(best_fit(set), set) == squared_error(best_fit(set), other)
}

proof fn same_marks_fit_alike(set: [Pair], other: [Pair]) {
  require are_same_marks(set, other)
  claim fit_alike(set, other)

  a = set.map(pair => unlabeled(pair))
  b = other.map(pair => unlabeled(pair))
  fit_ignores_labels(set)
  fit_ignores_labels(other)
  fit_ignores_order(a, b)
}

proof fn same_marks_span_alike(set: [Pair], other: [Pair], box: LayoutBox) {
  require are_same_marks(set, other), spans_half(set, box)
  claim spans_half(other, box)

  prove every pair in set {
    other.map(each_pair => unlabeled(each_pair)).has(unlabeled(pair))
  }
}

proof fn fit_ignores_labels(set: [Pair]) {
  claim fit_alike(set, set.map(pair => unlabeled(pair)))

  blank = set.map(pair => unlabeled(pair))
  prove blank.map(pair => pair.reference) == set.map(pair => pair.reference)
  prove blank.map(pair => pair.scanned) == set.map(pair => pair.scanned)
  sums_ignore_labels(set)
  fit.same_sums_same_fit(set, blank)
  prove squared_error(best_fit(set), set) == squared_error(best_fit(set), blank)
}

proof fn sums_ignore_labels(set: [Pair]) {
  claim fit.have_same_sums(set, set.map(pair => unlabeled(pair)))

  if set.size > 0 { sums_ignore_labels(set[..set.size - 1]) }
}

proof fn fit_ignores_order(set: [Pair], other: [Pair]) {
  require is_permutation(set, other)
  claim fit_alike(set, other)
}

pub proof fn same_fit(a: Fit, b: Fit) {
  require exact(a) == exact(b)
  claim a == b

  a.a.equals_by_value(b.a)
  a.b.equals_by_value(b.b)
  a.offset_x.equals_by_value(b.offset_x)
  a.offset_y.equals_by_value(b.offset_y)
  a.divisor.equals_by_value(b.divisor)
}

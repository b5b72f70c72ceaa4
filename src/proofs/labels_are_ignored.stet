// The proof that renaming or reordering a small plate's marks can't change advice that comes
// without a warning. The two public lemmas say that, without a key and with one.
part of register

import ../exhaustive { agrees, is_rival }
import ../fit { best_fit, has_fit, is_within, squared_error }
import ../marks { meets_three_mark_rule, spans_half }
import ../plate { has_good_marks, is_clear_winner, is_small }

// Whether two lists have the same marks, apart from their labels and their order.
spec fn are_same_marks(pairs: [Pair], renamed: [Pair]) -> Bool {
  is_permutation(pairs.map(pair => unlabeled(pair)), renamed.map(pair => unlabeled(pair)))
}

spec fn unlabeled(pair: Pair) -> Pair { Pair { ..pair, label: "" } }

pub proof fn labels_are_ignored_without_key(
  pairs: [Pair],
  renamed: [Pair],
  box: LayoutBox,
  tolerance: Microns,
) {
  require is_small(pairs), are_same_marks(pairs, renamed)
  claim if plate.solve(pairs, box, tolerance) returns outcome {
    if plate.solve(renamed, box, tolerance) returns renamed_outcome {
      if outcome is :solved(solution) and solution.doubt() is none {
        renamed_outcome is :solved(other)
          and other.doubt() is none
          and other.correction == solution.correction
      }
    }
  }

  labels_keep_fit(pairs, renamed, box, tolerance)
}

// New labels by old ones. A label that isn't listed stays as it is.
type NewLabels = Map<Text, Text>

spec fn relabel(pair: Pair, names: NewLabels) -> Pair {
  Pair { ..pair, label: names.get(pair.label) else pair.label }
}

// Whether `renamed` has the same marks in any order, each with the label that `names` gives it.
spec fn are_renamed(pairs: [Pair], renamed: [Pair], names: NewLabels) -> Bool {
  is_permutation(pairs.map(pair => relabel(pair, names)), renamed)
}

// Whether no two labels are given the same name.
spec fn keeps_apart(pairs: [Pair], others: [Pair], names: NewLabels) -> Bool {
  every pair in pairs, other in others {
    (relabel(pair, names).label == relabel(other, names).label) == (pair.label == other.label)
  }
}

pub proof fn labels_are_ignored_with_key(
  scan: Scan,
  renamed: Scan,
  names: NewLabels,
  name: Text,
  limit: Microns,
  box: LayoutBox,
  tolerance: Microns,
) {
  require is_small(scan.key), are_renamed(scan.key, renamed.key, names)
  require is_small(scan.own), are_renamed(scan.own, renamed.own, names)
  require keeps_apart(scan.own, scan.key, names)
  claim gets_same_advice(scan, renamed, name, limit, box, tolerance)

  // Each plate keeps its own fit, so what's left is to count the labels that they share.
  renamed_are_same_marks(scan.key, renamed.key, names)
  renamed_are_same_marks(scan.own, renamed.own, names)
  labels_keep_fit(scan.key, renamed.key, box, tolerance)
  labels_keep_fit(scan.own, renamed.own, box, tolerance)
  renaming_keeps_count(scan.own, scan.key, renamed.own, renamed.key, names)
  if plate.solve(scan.key, box, tolerance) returns :solved(key)
      and has_good_marks(key)
      and plate.solve(scan.own, box, tolerance) returns :solved(own)
      and has_good_marks(own)
      and plate.solve(renamed.key, box, tolerance) returns :solved(renamed_key)
      and plate.solve(renamed.own, box, tolerance) returns :solved(renamed_own) {
    kept_marks_are_near(scan.key, box, tolerance)
    kept_marks_are_near(scan.own, box, tolerance)
    kept_marks_are_near(renamed.key, box, tolerance)
    kept_marks_are_near(renamed.own, box, tolerance)
    near_marks_are_renamed(scan.key, renamed.key, names, exact(key.fitted), tolerance)
    near_marks_are_renamed(scan.own, renamed.own, names, exact(own.fitted), tolerance)
    parts_stay_apart(own.kept, key.kept, scan.own, scan.key, names)
    renaming_keeps_count(own.kept, key.kept, renamed_own.kept, renamed_key.kept, names)
  }

  prove is_placed_alike(scan, renamed, box, tolerance)
  same_placing_same_advice(scan, renamed, name, limit, box, tolerance)
}

proof fn labels_keep_fit(pairs: [Pair], renamed: [Pair], box: LayoutBox, tolerance: Microns) {
  require is_small(pairs), are_same_marks(pairs, renamed)
  claim if plate.solve(pairs, box, tolerance) returns outcome {
    if plate.solve(renamed, box, tolerance) returns renamed_outcome {
      if outcome is :solved(solution) and has_good_marks(solution) {
        renamed_outcome is :solved(other)
          and has_good_marks(other)
          and other.fitted == solution.fitted
          and other.correction == solution.correction
      }
    }
  }

  same_marks_fit_alike(pairs, renamed)
  if plate.solve(pairs, box, tolerance) returns outcome {
    if plate.solve(renamed, box, tolerance) returns renamed_outcome {
      if outcome is :solved(solution) and has_good_marks(solution) {
        plate.good_marks_are_winner(pairs, box, tolerance)
        winner_has_twin(solution.kept, pairs, renamed, tolerance)
        plate.winner_is_kept(twin(solution.kept, renamed, tolerance), renamed, box, tolerance)
        twin_agrees(solution.kept, pairs, renamed, tolerance)
        same_marks_span_alike(solution.kept, twin(solution.kept, renamed, tolerance), box)
        if renamed_outcome is :solved(other) {
          fit.same_fit(solution.fitted, other.fitted)
          prove has_good_marks(other)
        }
      }
    }
  }
}

// The marks of `renamed` that stand for those of a set that agrees.
spec fn twin(set: [Pair], renamed: [Pair], tolerance: Microns) -> [Pair] {
  renamed.filter(pair => is_within(tolerance, best_fit(set), pair))
}

proof fn winner_has_twin(kept: [Pair], pairs: [Pair], renamed: [Pair], tolerance: Microns) {
  require are_same_marks(pairs, renamed), is_clear_winner(kept, pairs, tolerance)
  claim is_clear_winner(twin(kept, renamed, tolerance), renamed, tolerance)
  claim fit_alike(kept, twin(kept, renamed, tolerance))

  twin_agrees(kept, pairs, renamed, tolerance)
  winner = twin(kept, renamed, tolerance)
  prove every set: List<Pair> {
    if agrees(set, renamed, tolerance) {
      set.size <= winner.size and not is_rival(set, winner, renamed, tolerance)
    }
  } by {
    twin_agrees(set, renamed, pairs, tolerance)
    prove not is_rival(twin(set, pairs, tolerance), kept, pairs, tolerance)
  }
}

proof fn twin_agrees(set: [Pair], pairs: [Pair], renamed: [Pair], tolerance: Microns) {
  require are_same_marks(pairs, renamed), agrees(set, pairs, tolerance)
  claim agrees(twin(set, renamed, tolerance), renamed, tolerance)
  claim fit_alike(set, twin(set, renamed, tolerance))
  claim are_same_marks(set, twin(set, renamed, tolerance))

  s = best_fit(set)
  filter_ignores_labels(pairs, s, tolerance)
  filter_ignores_labels(renamed, s, tolerance)
  permutation_filter(
    pairs.map(pair => unlabeled(pair)),
    renamed.map(pair => unlabeled(pair)),
    pair => is_within(tolerance, s, pair),
  )
  same_marks_fit_alike(set, twin(set, renamed, tolerance))
}

proof fn filter_ignores_labels(pairs: [Pair], s: Similarity, tolerance: Microns) {
  claim pairs.filter(pair => is_within(tolerance, s, pair)).map(pair => unlabeled(pair))
    == pairs.map(pair => unlabeled(pair)).filter(pair => is_within(tolerance, s, pair))

  if pairs.size > 0 { filter_ignores_labels(pairs[..pairs.size - 1], s, tolerance) }
}

// Whether two sets are alike in all that they're judged by.
spec fn fit_alike(set: [Pair], other: [Pair]) -> Bool {
  set.size == other.size
    and meets_three_mark_rule(set) == meets_three_mark_rule(other)
    and has_fit(set) == has_fit(other)
    and best_fit(set) == best_fit(other)
    and squared_error(best_fit(set), set) == squared_error(best_fit(set), other)
}

proof fn same_marks_fit_alike(set: [Pair], other: [Pair]) {
  require are_same_marks(set, other)
  claim fit_alike(set, other)

  a = set.map(pair => unlabeled(pair))
  b = other.map(pair => unlabeled(pair))
  fit_ignores_labels(set)
  fit_ignores_labels(other)
  fit_ignores_order(a, b)
}

proof fn same_marks_span_alike(set: [Pair], other: [Pair], box: LayoutBox) {
  require are_same_marks(set, other), spans_half(set, box)
  claim spans_half(other, box)

  prove every pair in set {
    other.map(each_pair => unlabeled(each_pair)).has(unlabeled(pair))
  }
}

proof fn fit_ignores_labels(set: [Pair]) {
  claim fit_alike(set, set.map(pair => unlabeled(pair)))

  blank = set.map(pair => unlabeled(pair))
  prove blank.map(pair => pair.reference) == set.map(pair => pair.reference)
  prove blank.map(pair => pair.scanned) == set.map(pair => pair.scanned)
  sums_ignore_labels(set)
  fit.same_sums_same_fit(set, blank)
  prove squared_error(best_fit(set), set) == squared_error(best_fit(set), blank)
}

proof fn sums_ignore_labels(set: [Pair]) {
  claim fit.have_same_sums(set, set.map(pair => unlabeled(pair)))

  if set.size > 0 { sums_ignore_labels(set[..set.size - 1]) }
}

proof fn fit_ignores_order(set: [Pair], other: [Pair]) {
  require is_permutation(set, other)
  claim fit_alike(set, other)
}

proof fn parts_stay_apart(
  own_part: [Pair],
  key_part: [Pair],
  own: [Pair],
  key: [Pair],
  names: NewLabels,
) {
  require keeps_apart(own, key, names)
  require every pair in own_part { own.has(pair) }
  require every pair in key_part { key.has(pair) }
  claim keeps_apart(own_part, key_part, names)
}

proof fn renamed_are_same_marks(pairs: [Pair], renamed: [Pair], names: NewLabels) {
  require are_renamed(pairs, renamed, names)
  claim are_same_marks(pairs, renamed)

  relabeled = pairs.map(pair => relabel(pair, names))
  permutation_map(relabeled, renamed, pair => unlabeled(pair))
  prove relabeled.map(pair => unlabeled(pair)) == pairs.map(pair => unlabeled(pair))
}

proof fn near_marks_are_renamed(
  pairs: [Pair],
  renamed: [Pair],
  names: NewLabels,
  s: Similarity,
  tolerance: Microns,
) {
  require are_renamed(pairs, renamed, names)
  claim are_renamed(near(pairs, s, tolerance), near(renamed, s, tolerance), names)

  near_ignores_labels(pairs, names, s, tolerance)
}

spec fn near(pairs: [Pair], s: Similarity, tolerance: Microns) -> [Pair] {
  pairs.filter(pair => is_within(tolerance, s, pair))
}

proof fn kept_marks_are_near(pairs: [Pair], box: LayoutBox, tolerance: Microns) {
  claim if plate.solve(pairs, box, tolerance) returns :solved(solution)
      and has_good_marks(solution) {
    solution.kept == near(pairs, exact(solution.fitted), tolerance)
  }
}

proof fn near_ignores_labels(pairs: [Pair], names: NewLabels, s: Similarity, tolerance: Microns) {
  claim near(pairs, s, tolerance).map(pair => relabel(pair, names))
    == near(pairs.map(pair => relabel(pair, names)), s, tolerance)

  if pairs.size > 0 {
    near_ignores_labels(pairs[..pairs.size - 1], names, s, tolerance)
  }
}

proof fn renaming_keeps_count(
  own: [Pair],
  key: [Pair],
  renamed_own: [Pair],
  renamed_key: [Pair],
  names: NewLabels,
) {
  require are_renamed(own, renamed_own, names), are_renamed(key, renamed_key, names)
  require keeps_apart(own, key, names)
  claim shared_count(renamed_own, renamed_key) == shared_count(own, key)

  relabeled = own.map(pair => relabel(pair, names))
  prove every other in key { renamed_key.has(relabel(other, names)) }

  prove shared_count(relabeled, renamed_key) == shared_count(own, key)
}

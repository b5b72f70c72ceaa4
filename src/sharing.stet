// The proofs that renaming the labels, or moving the scan, can't change how many labels two plates
// share. None of this is built into the program.
part of register

pub spec fn shared_count(pairs: [Pair], others: [Pair]) -> Int {
  pairs.count(pair => others.any(other => other.label == pair.label))
}

// The key's sets of labels give the same counts as its marks.
pub proof fn key_counts_its_marks(
  pairs: [Pair],
  kept: [Pair],
  key: Key,
  key_pairs: [Pair],
  key_kept: [Pair],
) {
  require are_labels_of(key.paired, key_pairs), are_labels_of(key.kept, key_kept)
  claim loses_shared(pairs, kept, key)
    == (shared_count(pairs, key_pairs) > 0
      and 2 * shared_count(kept, key_kept) <= shared_count(pairs, key_pairs))
}

// New labels by old ones. A label that isn't listed stays as it is.
type NewLabels = Map<Text, Text>

spec fn relabel(pair: Pair, names: NewLabels) -> Pair {
  Pair { ..pair, label: names.get(pair.label) else pair.label }
}

// Whether `renamed` has the same marks in any order, each with the label that `names` gives it.
spec fn are_renamed(pairs: [Pair], renamed: [Pair], names: NewLabels) -> Bool {
  is_permutation(pairs.map(pair => relabel(pair, names)), renamed)
}

// Whether no two labels are given the same name.
spec fn keeps_apart(pairs: [Pair], others: [Pair], names: NewLabels) -> Bool {
  every pair in pairs, other in others {
    (relabel(pair, names).label == relabel(other, names).label) == (pair.label == other.label)
  }
}

proof fn parts_stay_apart(
  own_part: [Pair],
  key_part: [Pair],
  own: [Pair],
  key: [Pair],
  names: NewLabels,
) {
  require keeps_apart(own, key, names)
  require every pair in own_part { own.has(pair) }
  require every pair in key_part { key.has(pair) }
  claim keeps_apart(own_part, key_part, names)
}

proof fn renamed_are_same_marks(pairs: [Pair], renamed: [Pair], names: NewLabels) {
  require are_renamed(pairs, renamed, names)
  claim plate.are_same_marks(pairs, renamed)

  relabeled = pairs.map(pair => relabel(pair, names))
  permutation_map(relabeled, renamed, pair => plate.unlabeled(pair))
  prove relabeled.map(pair => plate.unlabeled(pair)) == pairs.map(pair => plate.unlabeled(pair))
}

proof fn near_marks_are_renamed(
  pairs: [Pair],
  renamed: [Pair],
  names: NewLabels,
  s: Similarity,
  tolerance: Microns,
) {
  require are_renamed(pairs, renamed, names)
  claim are_renamed(near(pairs, s, tolerance), near(renamed, s, tolerance), names)

  near_ignores_labels(pairs, names, s, tolerance)
}

spec fn near(pairs: [Pair], s: Similarity, tolerance: Microns) -> [Pair] {
  pairs.filter(pair => fit.is_within(tolerance, s, pair))
}

proof fn kept_marks_are_near(pairs: [Pair], box: LayoutBox, tolerance: Microns) {
  claim if plate.solve(pairs, box, tolerance) returns :solved(solution)
      and has_good_marks(solution) {
    solution.kept == near(pairs, exact(solution.fitted), tolerance)
  }
}

proof fn near_ignores_labels(pairs: [Pair], names: NewLabels, s: Similarity, tolerance: Microns) {
  claim near(pairs, s, tolerance).map(pair => relabel(pair, names))
    == near(pairs.map(pair => relabel(pair, names)), s, tolerance)

  if pairs.size > 0 {
    near_ignores_labels(pairs[..pairs.size - 1], names, s, tolerance)
  }
}

proof fn renaming_keeps_count(
  own: [Pair],
  key: [Pair],
  renamed_own: [Pair],
  renamed_key: [Pair],
  names: NewLabels,
) {
  require are_renamed(own, renamed_own, names), are_renamed(key, renamed_key, names)
  require keeps_apart(own, key, names)
  claim shared_count(renamed_own, renamed_key) == shared_count(own, key)

  relabeled = own.map(pair => relabel(pair, names))
  prove every other in key { renamed_key.has(relabel(other, names)) }

  prove shared_count(relabeled, renamed_key) == shared_count(own, key)
}

proof fn motion_keeps_count(
  own: [Pair],
  key: [Pair],
  moved_own: [Pair],
  moved_key: [Pair],
  motion: Similarity,
) {
  require fit.are_moved(own, moved_own, motion), fit.are_moved(key, moved_key, motion)
  claim shared_count(moved_own, moved_key) == shared_count(own, key)

  if own.size > 0 {
    last = own.size - 1
    motion_keeps_count(own[..last], key, moved_own[..last], moved_key, motion)
  }
}

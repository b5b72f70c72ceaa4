// The proof that `loses_shared` goes by the labels that a plate's marks share with the key's.
part of register

pub spec fn shared_count(pairs: [Pair], others: [Pair]) -> Int {
  pairs.count(pair => others.any(other => other.label == pair.label))
}

// The key's sets of labels give the same counts as its marks.
pub proof fn key_counts_its_marks(
  pairs: [Pair],
  kept: [Pair],
  key: Key,
  key_pairs: [Pair],
  key_kept: [Pair],
) {
  require are_labels_of(key.paired, key_pairs), are_labels_of(key.kept, key_kept)
  claim loses_shared(pairs, kept, key)
    == (shared_count(pairs, key_pairs) > 0
      and 2 * shared_count(kept, key_kept) <= shared_count(pairs, key_pairs))
}

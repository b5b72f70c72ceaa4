// The proof that a verdict rests on marks that the plate and the key both kept.
part of job

// A plate with no earlier reason for a warning gets a verdict just when it shares no label with the
// key, or over half of those that it shares were kept on both.
pub proof fn verdicts_rest_on_shared_marks(
  plates: Map<Text, Marks>,
  layout: Marks,
  tolerance: Microns,
  choice: KeyChoice,
  setup: Setup,
  name: Text,
) {
  require is_setup_for(setup, plates, layout, tolerance, choice), plates.has(name)
  claim if setup.key is some(key)
      and marks.pair_up(plates[name], layout) returns pairing
      and outcome_for(name, pairing.pairs, setup) returns :solved(solution)
      and (solution.gap is not none or solution.doubt() == Doubt.shared_dropped) {
    shared = pairing.pairs.count(pair => plates[key.name].has(pair.label))
    key.outcome is :solved(held)
      and (solution.gap is not none)
        == (shared == 0
          or 2 * solution.kept.count(pair => held.kept.any(other => other.label == pair.label))
            > shared)
  }

  if setup.key is some(key)
      and marks.pair_up(plates[name], layout) returns pairing
      and marks.pair_up(plates[key.name], layout) returns key_pairing
      and outcome_for(name, pairing.pairs, setup) returns :solved(solution)
      and key.outcome is :solved(held) {
    register.key_counts_its_marks(pairing.pairs, solution.kept, key, key_pairing.pairs, held.kept)
    paired_labels_are_shared(plates[name], plates[key.name], layout)
  }
}

// A label that one plate has paired is in the layout, so the other has it paired too, if at all.
proof fn paired_labels_are_shared(scanned: Marks, other: Marks, layout: Marks) {
  claim if marks.pair_up(scanned, layout) returns pairing
      and marks.pair_up(other, layout) returns other_pairing {
    pairing.pairs.count(pair => other.has(pair.label))
      == register.shared_count(pairing.pairs, other_pairing.pairs)
  }
}

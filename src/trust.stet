// The proofs of what an answer rests on, if it comes without a warning. None of this is built into
// the program.
part of report

pub proof fn trusted_marks_span_layout(
  plates: Map<Text, Marks>,
  layout: Marks,
  tolerance: Tolerance,
  choice: KeyChoice?,
) {
  require not layout.is_empty()
  require if choice is some(chosen) { plates.has(chosen.name) }
  claim if build(plates, layout, tolerance, choice) returns built
      and find_key(choice, plates, layout, built.sheet, tolerance) returns key {
    every i, entry in plates.entry_list() {
      if built.plates[i].is_trusted
          and marks.pair_up(entry.value, layout) returns pairing
          and outcome_for(entry.key, pairing.pairs, built.sheet, tolerance, key) returns outcome {
        reaches_halfway(outcome, layout.values())
          and if key is some(held) { reaches_halfway(held.outcome, layout.values()) }
      }
    }
  }
}

// Whether, on each axis, two kept marks are at least half as far apart as any two of the layout's.
spec fn reaches_halfway(outcome: Outcome, layout: [Position]) -> Bool {
  outcome is :solved(solution) and every p in layout, q in layout {
    (any a in solution.kept, b in solution.kept {
      2 * (a.reference.x.units - b.reference.x.units) >= p.x.units - q.x.units
    })
      and any a in solution.kept, b in solution.kept {
        2 * (a.reference.y.units - b.reference.y.units) >= p.y.units - q.y.units
      }
  }
}

pub proof fn verdicts_rest_on_shared_marks(
  plates: Map<Text, Marks>,
  layout: Marks,
  sheet: Sheet,
  tolerance: Tolerance,
  choice: KeyChoice,
  name: Text,
) {
  require plates.has(choice.name), plates.has(name)
  claim if find_key(choice, plates, layout, sheet, tolerance) returns some(key)
      and marks.pair_up(plates[name], layout) returns pairing
      and outcome_for(name, pairing.pairs, sheet, tolerance, key) returns :solved(solution)
      and solution.gap is not none {
    shared = pairing.pairs.count(pair => plates[choice.name].has(pair.label))
    key.outcome is :solved(held)
      and (shared == 0
        or 2 * solution.kept.count(pair => held.kept.any(other => other.label == pair.label))
          > shared)
  }
}

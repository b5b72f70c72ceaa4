// The proofs of what an answer rests on, if it comes without a warning. None of this is built into
// the program.
part of report

pub proof fn trusted_marks_span_layout(
  plates: Map<Text, Marks>,
  layout: Marks,
  tolerance: Microns,
  choice: KeyChoice?,
) {
  require not layout.is_empty()
  require if choice is some(chosen) { plates.has(chosen.name) }
  claim if build(plates, layout, tolerance, choice) returns built
      and find_key(choice, plates, layout, built.box, tolerance) returns key {
    every i, entry in plates.entry_list() {
      if built.plates[i].is_trusted
          and marks.pair_up(entry.value, layout) returns pairing
          and outcome_for(entry.key, pairing.pairs, built.box, tolerance, key) returns outcome {
        reaches_halfway(outcome, layout.values())
          and if key is some(held) { reaches_halfway(held.outcome, layout.values()) }
      }
    }
  }

  if build(plates, layout, tolerance, choice) returns built
      and find_key(choice, plates, layout, built.box, tolerance) returns key {
    prove if key is some(held) and held.outcome.is_trusted() { is_wide(held.outcome, built.box) }
    prove every i, entry in plates.entry_list() {
      if built.plates[i].is_trusted
          and marks.pair_up(entry.value, layout) returns pairing
          and outcome_for(entry.key, pairing.pairs, built.box, tolerance, key) returns outcome {
        reaches_halfway(outcome, layout.values())
          and if key is some(held) { reaches_halfway(held.outcome, layout.values()) }
      }
    } by {
      trusted_section_spans_layout(
        built.plates[i],
        entry.key,
        entry.value,
        layout,
        built.box,
        tolerance,
        key,
        choice is some(chosen) and chosen.is_brief,
      )
    }
  }
}

proof fn trusted_section_spans_layout(
  section: Section,
  name: Str,
  scanned: Marks,
  layout: Marks,
  box: LayoutBox,
  tolerance: Microns,
  key: Key?,
  is_brief: Bool,
) {
  require is_made_for(section, name, scanned, layout, box, tolerance, key, is_brief)
  require geometry.are_bounds_of(box.bounds, layout.values())
  require if key is some(held) and held.outcome.is_trusted() { is_wide(held.outcome, box) }
  claim if section.is_trusted
      and marks.pair_up(scanned, layout) returns pairing
      and outcome_for(name, pairing.pairs, box, tolerance, key) returns outcome {
    reaches_halfway(outcome, layout.values())
      and if key is some(held) { reaches_halfway(held.outcome, layout.values()) }
  }

  if section.is_trusted
      and marks.pair_up(scanned, layout) returns pairing
      and outcome_for(name, pairing.pairs, box, tolerance, key) returns outcome {
    prove reports_on(section, name, scanned, layout, box, tolerance, key, is_brief)
    prove outcome.is_trusted()
    wide_reaches_halfway(outcome, box, layout.values())
    if key is some(held) { wide_reaches_halfway(held.outcome, box, layout.values()) }
  }
}

spec fn is_wide(outcome: Outcome, box: LayoutBox) -> Bool {
  outcome is :solved(solution) and marks.spans_half(solution.kept, box)
}

proof fn wide_reaches_halfway(outcome: Outcome, box: LayoutBox, layout: [Position]) {
  require is_wide(outcome, box), geometry.are_bounds_of(box.bounds, layout)
  claim reaches_halfway(outcome, layout)
}

// Whether, on each axis, two kept marks are at least half as far apart as any two of the layout's.
spec fn reaches_halfway(outcome: Outcome, layout: [Position]) -> Bool {
  outcome is :solved(solution) and every p in layout, q in layout {
    (any a in solution.kept, b in solution.kept {
      2 * (a.reference.x.units - b.reference.x.units) >= p.x.units - q.x.units
    })
      and any a in solution.kept, b in solution.kept {
        2 * (a.reference.y.units - b.reference.y.units) >= p.y.units - q.y.units
      }
  }
}

// A plate with no earlier reason for a warning gets a verdict just when it shares no label with the
// key, or over half of those that it shares were kept on both.
pub proof fn verdicts_rest_on_shared_marks(
  plates: Map<Text, Marks>,
  layout: Marks,
  box: LayoutBox,
  tolerance: Microns,
  choice: KeyChoice,
  name: Text,
) {
  require plates.has(choice.name), plates.has(name)
  claim if find_key(choice, plates, layout, box, tolerance) returns some(key)
      and marks.pair_up(plates[name], layout) returns pairing
      and outcome_for(name, pairing.pairs, box, tolerance, key) returns :solved(solution)
      and (solution.gap is not none or solution.doubt() == Doubt.shared_dropped) {
    shared = pairing.pairs.count(pair => plates[choice.name].has(pair.label))
    key.outcome is :solved(held)
      and (solution.gap is not none)
        == (shared == 0
          or 2 * solution.kept.count(pair => held.kept.any(other => other.label == pair.label))
            > shared)
  }

  if find_key(choice, plates, layout, box, tolerance) returns some(key)
      and marks.pair_up(plates[name], layout) returns pairing
      and marks.pair_up(plates[choice.name], layout) returns key_pairing
      and outcome_for(name, pairing.pairs, box, tolerance, key) returns :solved(solution)
      and key.outcome is :solved(held) {
    register.key_counts_its_marks(pairing.pairs, solution.kept, key, key_pairing.pairs, held.kept)
    prove every pair in pairing.pairs {
      plates[choice.name].has(pair.label)
        == key_pairing.pairs.any(other => other.label == pair.label)
    }

    prove pairing.pairs.count(pair => plates[choice.name].has(pair.label))
      == register.shared_count(pairing.pairs, key_pairing.pairs)
  }
}

// The proofs of what an answer rests on, if it comes without a warning. None of this is built into
// the program.
part of job

pub proof fn trusted_marks_span_layout(
  plates: Map<Text, Marks>,
  layout: Marks,
  tolerance: Microns,
  choice: KeyChoice?,
) {
  require not layout.is_empty()
  require if choice is some(chosen) { plates.has(chosen.name) }
  claim if solve(plates, layout, tolerance, choice) returns solved {
    every answer in solved.answers { rests_on_wide_marks(answer, solved.setup, layout.values()) }
  }

  if solve(plates, layout, tolerance, choice) returns solved {
    prove if solved.setup.key is some(key) and key.outcome.is_trusted() {
      is_wide(key.outcome, solved.setup.box)
    }

    prove every i, entry in plates.entry_list() {
      rests_on_wide_marks(solved.answers[i], solved.setup, layout.values())
    } by {
      trusted_answer_spans_layout(
        solved.answers[i],
        entry.key,
        entry.value,
        solved.setup,
        layout.values(),
      )
    }
  }
}

// Whether the plate has a warning or no fit, or else its kept marks reach halfway, and the key's do
// too.
spec fn rests_on_wide_marks(answer: Answer, setup: Setup, layout: [Position]) -> Bool {
  if answer.outcome.is_trusted() {
    reaches_halfway(answer.outcome, layout)
      and if setup.key is some(key) { reaches_halfway(key.outcome, layout) }
  }
}

proof fn trusted_answer_spans_layout(
  answer: Answer,
  name: Str,
  scanned: Marks,
  setup: Setup,
  layout: [Position],
) {
  require is_answer_for(answer, name, scanned, setup)
  require geometry.are_bounds_of(setup.box.bounds, layout)
  require if setup.key is some(key) and key.outcome.is_trusted() { is_wide(key.outcome, setup.box) }
  claim rests_on_wide_marks(answer, setup, layout)

  if answer.outcome.is_trusted() {
    wide_reaches_halfway(answer.outcome, setup.box, layout)
    if setup.key is some(key) { wide_reaches_halfway(key.outcome, setup.box, layout) }
  }
}

spec fn is_wide(outcome: Outcome, box: LayoutBox) -> Bool {
  outcome is :solved(solution) and marks.spans_half(solution.kept, box)
}

proof fn wide_reaches_halfway(outcome: Outcome, box: LayoutBox, layout: [Position]) {
  require is_wide(outcome, box), geometry.are_bounds_of(box.bounds, layout)
  claim reaches_halfway(outcome, layout)
}

// Whether, on each axis, two kept marks are at least half as far apart as any two of the layout's.
spec fn reaches_halfway(outcome: Outcome, layout: [Position]) -> Bool {
  outcome is :solved(solution) and every p in layout, q in layout {
    (any a in solution.kept, b in solution.kept {
      2 * (a.reference.x.units - b.reference.x.units) >= p.x.units - q.x.units
    })
      and any a in solution.kept, b in solution.kept {
        2 * (a.reference.y.units - b.reference.y.units) >= p.y.units - q.y.units
      }
  }
}

// A plate with no earlier reason for a warning gets a verdict just when it shares no label with the
// key, or over half of those that it shares were kept on both.
pub proof fn verdicts_rest_on_shared_marks(
  plates: Map<Text, Marks>,
  layout: Marks,
  tolerance: Microns,
  choice: KeyChoice,
  setup: Setup,
  name: Text,
) {
  require is_setup_for(setup, plates, layout, tolerance, choice), plates.has(name)
  claim if setup.key is some(key)
      and marks.pair_up(plates[name], layout) returns pairing
      and outcome_for(name, pairing.pairs, setup) returns :solved(solution)
      and (solution.gap is not none or solution.doubt() == Doubt.shared_dropped) {
    shared = pairing.pairs.count(pair => plates[key.name].has(pair.label))
    key.outcome is :solved(held)
      and (solution.gap is not none)
        == (shared == 0
          or 2 * solution.kept.count(pair => held.kept.any(other => other.label == pair.label))
            > shared)
  }

  if setup.key is some(key)
      and marks.pair_up(plates[name], layout) returns pairing
      and marks.pair_up(plates[key.name], layout) returns key_pairing
      and outcome_for(name, pairing.pairs, setup) returns :solved(solution)
      and key.outcome is :solved(held) {
    register.key_counts_its_marks(pairing.pairs, solution.kept, key, key_pairing.pairs, held.kept)
    paired_labels_are_shared(plates[name], plates[key.name], layout)
  }
}

// A label that one plate has paired is in the layout, so the other has it paired too, if at all.
proof fn paired_labels_are_shared(scanned: Marks, other: Marks, layout: Marks) {
  claim if marks.pair_up(scanned, layout) returns pairing
      and marks.pair_up(other, layout) returns other_pairing {
    pairing.pairs.count(pair => other.has(pair.label))
      == register.shared_count(pairing.pairs, other_pairing.pairs)
  }

  if marks.pair_up(scanned, layout) returns pairing
      and marks.pair_up(other, layout) returns other_pairing {
    prove every pair in pairing.pairs {
      other.has(pair.label) == other_pairing.pairs.any(twin => twin.label == pair.label)
    }
  }
}

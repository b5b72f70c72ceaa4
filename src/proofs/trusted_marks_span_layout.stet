// The proof that an answer with no warning rests on marks that span half of the layout.
part of job

pub proof fn trusted_marks_span_layout(
  plates: Map<Text, Marks>,
  layout: Marks,
  tolerance: Microns,
  choice: KeyChoice?,
  setup: Setup,
  name: Text,
) {
  require is_setup_for(setup, plates, layout, tolerance, choice), plates.has(name)
  claim if setup.solve(name, plates[name]) returns answer and answer.outcome.is_trusted() {
    reaches_halfway(answer.outcome, layout.values())
      and if setup.key is some(key) { reaches_halfway(key.outcome, layout.values()) }
  }

  if setup.solve(name, plates[name]) returns answer and answer.outcome.is_trusted() {
    prove if setup.key is some(key) and key.outcome.is_trusted() { is_wide(key.outcome, setup.box) }

    // Neither the plate nor the key has a warning, so both are wide.
    wide_reaches_halfway(answer.outcome, setup.box, layout.values())
    if setup.key is some(key) {
      wide_reaches_halfway(key.outcome, setup.box, layout.values())
    }
  }
}

spec fn is_wide(outcome: Outcome, box: LayoutBox) -> Bool {
  outcome is :solved(solution) and marks.spans_half(solution.kept, box)
}

proof fn wide_reaches_halfway(outcome: Outcome, box: LayoutBox, layout: [Position]) {
  require is_wide(outcome, box), geometry.are_bounds_of(box.bounds, layout)
  claim reaches_halfway(outcome, layout)
}

// Whether, on each axis, two kept marks are at least half as far apart as any two of the layout's.
spec fn reaches_halfway(outcome: Outcome, layout: [Position]) -> Bool {
  outcome is :solved(solution) and every p in layout, q in layout {
    (any a in solution.kept, b in solution.kept {
      2 * (a.reference.x.units - b.reference.x.units) >= p.x.units - q.x.units
    })
      and any a in solution.kept, b in solution.kept {
        2 * (a.reference.y.units - b.reference.y.units) >= p.y.units - q.y.units
      }
  }
}

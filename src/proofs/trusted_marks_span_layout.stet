// The proof that an answer with no warning rests on marks that span half of the layout.
part of job

pub proof fn trusted_marks_span_layout(
  plates: Map<Text, Marks>,
  layout: Marks,
  tolerance: Microns,
  choice: KeyChoice?,
) {
  require not layout.is_empty()
  require if choice is some(chosen) { plates.has(chosen.name) }
  claim if solve(plates, layout, tolerance, choice) returns solved {
    every answer in solved.answers { rests_on_wide_marks(answer, solved.setup, layout.values()) }
  }

  if solve(plates, layout, tolerance, choice) returns solved {
    prove if solved.setup.key is some(key) and key.outcome.is_trusted() {
      is_wide(key.outcome, solved.setup.box)
    }

    prove every i, entry in plates.entry_list() {
      rests_on_wide_marks(solved.answers[i], solved.setup, layout.values())
    } by {
      trusted_answer_spans_layout(
        solved.answers[i],
        entry.key,
        entry.value,
        solved.setup,
        layout.values(),
      )
    }
  }
}

// Whether the plate has a warning or no fit, or else its kept marks reach halfway, and the key's do
// too.
spec fn rests_on_wide_marks(answer: Answer, setup: Setup, layout: [Position]) -> Bool {
  if answer.outcome.is_trusted() {
    reaches_halfway(answer.outcome, layout)
      and if setup.key is some(key) { reaches_halfway(key.outcome, layout) }
  }
}

proof fn trusted_answer_spans_layout(
  answer: Answer,
  name: Str,
  scanned: Marks,
  setup: Setup,
  layout: [Position],
) {
  require is_answer_for(answer, name, scanned, setup)
  require geometry.are_bounds_of(setup.box.bounds, layout)
  require if setup.key is some(key) and key.outcome.is_trusted() { is_wide(key.outcome, setup.box) }
  claim rests_on_wide_marks(answer, setup, layout)

  if answer.outcome.is_trusted() {
    wide_reaches_halfway(answer.outcome, setup.box, layout)
    if setup.key is some(key) { wide_reaches_halfway(key.outcome, setup.box, layout) }
  }
}

spec fn is_wide(outcome: Outcome, box: LayoutBox) -> Bool {
  outcome is :solved(solution) and marks.spans_half(solution.kept, box)
}

proof fn wide_reaches_halfway(outcome: Outcome, box: LayoutBox, layout: [Position]) {
  require is_wide(outcome, box), geometry.are_bounds_of(box.bounds, layout)
  claim reaches_halfway(outcome, layout)
}

// Whether, on each axis, two kept marks are at least half as far apart as any two of the layout's.
spec fn reaches_halfway(outcome: Outcome, layout: [Position]) -> Bool {
  outcome is :solved(solution) and every p in layout, q in layout {
    (any a in solution.kept, b in solution.kept {
      2 * (a.reference.x.units - b.reference.x.units) >= p.x.units - q.x.units
    })
      and any a in solution.kept, b in solution.kept {
        2 * (a.reference.y.units - b.reference.y.units) >= p.y.units - q.y.units
      }
  }
}

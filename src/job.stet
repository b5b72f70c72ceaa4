// Solves every plate of a print job, and leaves the wording to report.stet.
part proofs/trusted_marks_span_layout, proofs/verdicts_rest_on_shared_marks

import ./fit { Microns }
import ./geometry { LayoutBox, Position }
import ./marks { Marks, Pair }
import ./plate { Doubt, Outcome }
import ./register { Key }

// What the operator asked for with `--key` and `--register`.
pub data KeyChoice { name: Text, limit: Microns }

// What every plate is solved against.
pub data Setup { layout: Marks, box: LayoutBox, tolerance: Microns, key: Key? }

// All that there is to tell about one plate.
pub type Answer {
  pub readonly name: Text,
  pub readonly mark_count: Size,
  pub readonly unpaired: List<Text>,  // the labels that the layout doesn't have
  pub readonly outcome: Outcome,
}
  // A plate with a verdict has no warning and no flagged mark, so `--brief` can't hide either.
  claim has_no_warning_beside_gap(@outcome)

spec fn has_no_warning_beside_gap(outcome: Outcome) -> Bool {
  if outcome is :solved(solution) and solution.gap is not none { solution.doubt() is none }
}

pub data SolvedJob { setup: Setup, answers: List<Answer> }

pub fn solve(
  plates: Map<Text, Marks>,
  take layout: Marks,
  tolerance: Microns,
  choice: KeyChoice? = none,
) -> SolvedJob {
  require not layout.is_empty()
  require if choice is some(chosen) { plates.has(chosen.name) }
  claim is_setup_for(result.setup, plates, layout, tolerance, choice)

  // Each plate has its own answer, in order.
  claim result.answers.size == plates.size
  claim every i, entry in plates.entry_list() {
    is_answer_for(result.answers[i], entry.key, entry.value, result.setup)
  }

  box = geometry.box_around(layout.values())
  key = choice.map(chosen => {
    Key(chosen.name, marks.pair_up(plates[chosen.name], layout).pairs, box, tolerance, chosen.limit)
  })

  setup = Setup { layout, box, tolerance, key }

  var answers = List<Answer>()
  for name, scanned in plates { answers.push(answer_for(name, scanned, setup)) }
  SolvedJob { setup, answers }
}

// Whether the setup has the layout, its box, the tolerance and the key that the operator gave.
spec fn is_setup_for(
  setup: Setup,
  plates: Map<Text, Marks>,
  layout: Marks,
  tolerance: Microns,
  choice: KeyChoice?,
) -> Bool {
  identical(setup.layout, layout)
    and geometry.are_bounds_of(setup.box.bounds, layout.values())
    and geometry.is_center(setup.box.pivot, layout.values())
    and setup.tolerance == tolerance
    and setup.key?.name == choice?.name
    and setup.key?.limit == choice?.limit
    and if setup.key is some(key) {
      plates.has(key.name)
        and marks.pair_up(plates[key.name], layout) returns _
        and register.is_key_for(
          key,
          marks.pair_up(plates[key.name], layout).pairs,
          setup.box,
          tolerance,
        )
    }
}

spec fn is_answer_for(answer: Answer, name: Str, scanned: Marks, setup: Setup) -> Bool {
  opaque
  answer.name == name
    and answer.mark_count == scanned.size
    and marks.pair_up(scanned, setup.layout) returns _
    and if marks.pair_up(scanned, setup.layout) returns pairing {
      answer.unpaired == pairing.unpaired
        and outcome_for(name, pairing.pairs, setup) returns _
        and answer.outcome == outcome_for(name, pairing.pairs, setup)
    }
}

fn answer_for(name: Str, scanned: Marks, setup: Setup) -> Answer {
  proved require if setup.key is some(key) { has_no_warning_beside_gap(key.outcome) }
  claim is_answer_for(result, name, scanned, setup)

  marks.Pairing { pairs, unpaired } = marks.pair_up(scanned, setup.layout)
  Answer { name, mark_count: scanned.size, unpaired, outcome: outcome_for(name, pairs, setup) }
}

fn outcome_for(name: Str, pairs: [Pair], setup: Setup) -> Outcome {
  claim if setup.key is none { result == plate.solve(pairs, setup.box, setup.tolerance) }
  claim if setup.key is some(key) {
    result
      == if key.name == name {
        key.outcome
      } else {
        register.solve_other(pairs, key, setup.box, setup.tolerance)
      }
  }

  key = setup.key else return plate.solve(pairs, setup.box, setup.tolerance)
  if key.name == name { return key.outcome }
  register.solve_other(pairs, key, setup.box, setup.tolerance)
}

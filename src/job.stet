// Solves the plates of a print job, and leaves the wording to report.stet.
part proofs/trusted_marks_span_layout, proofs/verdicts_rest_on_shared_marks

import ./fit { Microns }
import ./geometry { LayoutBox, Position }
import ./marks { Marks, Pair }
import ./plate { Doubt, Outcome }
import ./register { Key }

// What the operator asked for with `--key` and `--register`.
pub data KeyChoice { name: Text, limit: Microns }

// What every plate is solved against.
pub type Setup {
  pub readonly layout: Marks,
  pub readonly box: LayoutBox,
  pub readonly tolerance: Microns,
  pub readonly key: Key?,
}
  // The key gets no verdict, since the other plates are measured from it.
  claim if @key is some(key) and key.outcome is :solved(solution) { solution.gap is none }

// All that there is to tell about one plate.
pub data Answer {
  name: Text,
  mark_count: Size,
  unpaired: List<Text>,  // the labels that the layout doesn't have
  outcome: Outcome,
}

pub fn Setup.new(
  plates: Map<Text, Marks>,
  take layout: Marks,
  tolerance: Microns,
  choice: KeyChoice? = none,
) -> Setup {
  require not layout.is_empty()
  require if choice is some(chosen) { plates.has(chosen.name) }
  claim is_setup_for(result, plates, layout, tolerance, choice)

  box = geometry.box_around(layout.values())
  key = choice.map(chosen => {
    Key(chosen.name, marks.pair_up(plates[chosen.name], layout).pairs, box, tolerance, chosen.limit)
  })

  Setup { layout, box, tolerance, key }
}

// Whether the setup has the layout, its box, the tolerance and the key that the operator gave.
spec fn is_setup_for(
  setup: Setup,
  plates: Map<Text, Marks>,
  layout: Marks,
  tolerance: Microns,
  choice: KeyChoice?,
) -> Bool {
  identical(setup.layout, layout)
    and geometry.are_bounds_of(setup.box.bounds, layout.values())
    and geometry.is_center(setup.box.pivot, layout.values())
    and setup.tolerance == tolerance
    and setup.key?.name == choice?.name
    and setup.key?.limit == choice?.limit
    and if setup.key is some(key) {
      plates.has(key.name)
        and marks.pair_up(plates[key.name], layout) returns _
        and register.is_key_for(
          key,
          marks.pair_up(plates[key.name], layout).pairs,
          setup.box,
          tolerance,
        )
    }
}

pub fn Setup.solve(self, name: Str, scanned: Marks) -> Answer {
  claim result.name == name and result.mark_count == scanned.size
  claim if marks.pair_up(scanned, @layout) returns pairing {
    result.unpaired == pairing.unpaired and result.outcome == outcome_for(name, pairing.pairs, self)
  }

  // A plate with a verdict has no flagged mark, so `--brief` can't hide one.
  claim if result.outcome is :solved(solution) and solution.gap is not none {
    solution.flagged.is_empty()
  }

  marks.Pairing { pairs, unpaired } = marks.pair_up(scanned, @layout)
  Answer { name, mark_count: scanned.size, unpaired, outcome: outcome_for(name, pairs, self) }
}

fn outcome_for(name: Str, pairs: [Pair], setup: Setup) -> Outcome {
  claim if setup.key is none { result == plate.solve(pairs, setup.box, setup.tolerance) }
  claim if setup.key is some(key) {
    result
      == if key.name == name {
        key.outcome
      } else {
        register.solve_other(pairs, key, setup.box, setup.tolerance)
      }
  }

  key = setup.key else return plate.solve(pairs, setup.box, setup.tolerance)
  if key.name == name { return key.outcome }
  register.solve_other(pairs, key, setup.box, setup.tolerance)
}

// Brings each plate into register with a key plate, which is left alone.
part proofs/key_counts_shared_marks, proofs/labels_are_ignored
part proofs/same_placing_same_advice, proofs/scan_position_is_ignored

import ./correction { resizes_back, shifts_back, turns_back }
import ./fit { Fit, Microns, Similarity, exact, is_proper }
import ./gap
import ./geometry { LayoutBox, Position }
import ./marks { Pair }
import ./plate { KeyDoubts, Outcome, Solution, first_reason }

pub data Key {
  name: Text,
  outcome: Outcome,
  limit: Microns,     // the register limit
  paired: Set<Text>,  // the labels of its marks that the layout has
  kept: Set<Text>,    // those of them that were fitted
}

pub fn Key.new(
  name: Str,
  pairs: [Pair],
  box: LayoutBox,
  tolerance: Microns,
  limit: Microns,
) -> Key {
  claim result.name == name and result.limit == limit and is_key_for(result, pairs, box, tolerance)

  outcome = solve_key(pairs, box, tolerance)
  kept = if outcome is :solved(solution) { labels_of(solution.kept) } else { Set<Text>() }
  Key { name, outcome, limit, paired: labels_of(pairs), kept }
}

pub spec fn is_key_for(key: Key, pairs: [Pair], box: LayoutBox, tolerance: Microns) -> Bool {
  solve_key(pairs, box, tolerance) returns _
    and key.outcome == solve_key(pairs, box, tolerance)
    and are_labels_of(key.paired, pairs)
    and if key.outcome is :solved(solution) { are_labels_of(key.kept, solution.kept) }
}

spec fn are_labels_of(labels: Set<Text>, pairs: [Pair]) -> Bool {
  every label: Text { labels.has(label) == pairs.any(pair => pair.label == label) }
}

fn labels_of(pairs: [Pair]) -> Set<Text> {
  claim are_labels_of(result, pairs)

  Set.of(pairs.map(pair => pair.label))
}

// Whether half or more of the labels that a plate shares with the key were dropped from either one.
fn loses_shared(pairs: [Pair], kept: [Pair], key: Key) -> Bool {
  shared = pairs.count(pair => key.paired.has(pair.label))
  kept_on_both = kept.count(pair => key.kept.has(pair.label))
  shared > 0 and 2 * kept_on_both <= shared
}

fn solve_key(pairs: [Pair], box: LayoutBox, tolerance: Microns) -> Outcome {
  // Only its role differs from what it gets without a key, and with that its warning.
  claim if plate.solve(pairs, box, tolerance) returns alone {
    if alone is :solved(own) {
      result == :solved(Solution { ..own, role: :key })
    } else {
      result == alone
    }
  }

  claim if result is :solved(solution) {
    is_proper(exact(solution.fitted))
      and solution.doubt() == first_reason(solution, pairs, box, tolerance)
  }

  match plate.solve(pairs, box, tolerance) {
    :solved(solution) => :solved(Solution { ..solution, role: :key })
    :unsolvable(reason) => :unsolvable(reason)
  }
}

// Solves any plate but the key. Its marks are fitted just as they are without a key.
pub fn solve_other(pairs: [Pair], key: Key, box: LayoutBox, tolerance: Microns) -> Outcome {
  claim if plate.solve(pairs, box, tolerance) returns alone {
    match (alone, key.outcome) {
      (:unsolvable(_), _) => result == alone
      (:solved(_), :unsolvable(_)) => result == :unsolvable(:key_has_no_fit)
      (:solved(own), :solved(held)) => result is :solved(solution)
        and follows(solution, own, held, box, key)
        and solution.role is :follower(doubts)
        and doubts.key_has_warning == (held.doubt() is not none)
        and doubts.lost_shared == loses_shared(pairs, own.kept, key)
    }
  }

  claim if result is :solved(solution) {
    solution.doubt() == first_reason(solution, pairs, box, tolerance)
  }

  // It's called in register just when neither plate has a warning, and `apart` is within the limit.
  claim if result is :solved(solution) {
    (solution.gap is not none) == (solution.doubt() is none and key.outcome.is_trusted())
      and if solution.gap is some(measured) {
        (measured.verdict is :in_register) == (measured.apart.value() <= key.limit)
      }
  }

  outcome = plate.solve(pairs, box, tolerance)
  :solved(own) = outcome else return outcome
  :solved(key_solution) = key.outcome else return :unsolvable(:key_has_no_fit)

  placing = place_on_layout(own.fitted, key_solution.fitted)
  var solution = Solution {
    ..own,
    correction: correction.undo(placing, box.pivot),
    role: :follower(KeyDoubts {
      key_has_warning: key_solution.doubt() is not none,
      lost_shared: loses_shared(pairs, own.kept, key),
    }),
  }

  if solution.doubt() is none {
    solution.gap = gap.measure(placing, solution.correction, box, key.name, key.limit)
  }

  :solved(solution)
}

// Whether `solution` has the fit and the marks of `own`, and corrections that undo its placing.
// `held` is the key's solution.
spec fn follows(
  solution: Solution,
  own: Solution,
  held: Solution,
  box: LayoutBox,
  key: Key,
) -> Bool {
  solution
      == Solution { ..own, correction: solution.correction, role: solution.role, gap: solution.gap }
    and if place_on_layout(own.fitted, held.fitted) returns placing {
      (if is_proper(exact(held.fitted)) { is_proper(exact(placing)) })
        and solution.correction == correction.undo(placing, box.pivot)
        and shifts_back(solution.correction, placing, box.pivot)
        and turns_back(solution.correction.turn, placing)
        and resizes_back(solution.correction, placing)
        and if solution.gap is some(measured) {
          measured == gap.measure(placing, solution.correction, box, key.name, key.limit)
            and measured.key_name == key.name
            and gap.is_gap(measured, placing, solution.correction, box, key.limit)
        }
    }
}

spec fn placing_of(s: Similarity, key: Similarity) -> Similarity {
  fit.chained(s, fit.inverted(key))
}

// Both fits include how the proof lay on the scanner, so undoing the key's cancels that.
fn place_on_layout(fitted: Fit, key_fit: Fit) -> Fit {
  // The placing and then the key's fit are just the plate's fit, so undoing it leaves the key's.
  claim every position: Position {
    fit.add_up_to(exact(fitted), exact(result), exact(key_fit), position)
  }

  claim exact(result) == placing_of(exact(fitted), exact(key_fit))
  claim if is_proper(exact(fitted)) and is_proper(exact(key_fit)) { is_proper(exact(result)) }

  prove every position: Position {
    fit.add_up_to(
      exact(fitted),
      placing_of(exact(fitted), exact(key_fit)),
      exact(key_fit),
      position,
    )
  } by {
    fit.inverse_cancels(exact(fitted), exact(key_fit), position)
  }

  proof fit.inverse_keeps_kind(exact(key_fit))
  proof fit.chain_keeps_kind(exact(fitted), fit.inverted(exact(key_fit)))
  fitted.then(key_fit.inverse())
}

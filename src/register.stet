// Brings each plate into register with a key plate, which is left alone.
import ./correction
import ./fit { Fit, Tolerance }
import ./gap { Gauge }
import ./geometry { Position }
import ./marks { Pair }
import ./plate { Outcome, Solution }

pub data Key { name: Text, outcome: Outcome, gauge: Gauge }

pub fn solve_key(pairs: [Pair], pivot: Position, tolerance: Tolerance) -> Outcome {
  match plate.solve(pairs, pivot, tolerance) {
    :solved(solution) => :solved(Solution { ..solution, role: :key })
    :unsolvable(reason) => :unsolvable(reason)
  }
}

// Solves any plate but the key. Its marks are fitted just as they are without a key.
pub fn solve_other(pairs: [Pair], key: Key, pivot: Position, tolerance: Tolerance) -> Outcome {
  outcome = plate.solve(pairs, pivot, tolerance)
  :solved(own) = outcome else return outcome
  :solved(key_solution) = key.outcome else return :unsolvable(:key_has_no_fit)

  placing = place_on_layout(own.fitted, key_solution.fitted)
  var solution = Solution {
    ..own,
    correction: correction.undo(placing, pivot),
    role: :follower(key_has_warning: key_solution.doubt() is not none),
  }

  if solution.doubt() is none {
    solution.gap = gap.measure(placing, solution.correction, pivot, key.gauge)
  }

  :solved(solution)
}

// Both fits include how the proof lay on the scanner, so undoing the key's cancels that.
fn place_on_layout(fitted: Fit, key_fit: Fit) -> Fit { fitted.then(key_fit.inverse()) }

// Brings each plate into register with a key plate, which is left alone.
import ./correction
import ./fit { Fit, Tolerance }
import ./geometry { Position }
import ./marks { Marks, Pair }
import ./plate { Outcome, Solution }

pub data Key { name: Text, outcome: Outcome }

pub fn solve_key(name: Str, pairs: [Pair], pivot: Position, tolerance: Tolerance) -> Key {
  outcome: Outcome = match plate.solve(pairs, pivot, tolerance) {
    :solved(solution) => :solved(Solution { ..solution, role: :key })
    :unsolvable(reason) => :unsolvable(reason)
  }

  Key { name, outcome }
}

// Solves any plate but the key. Its marks are fitted just as they are without a key.
pub fn solve_other(pairs: [Pair], key: Key, pivot: Position, tolerance: Tolerance) -> Outcome {
  outcome = plate.solve(pairs, pivot, tolerance)
  :solved(own) = outcome else return outcome
  :solved(key_solution) = key.outcome else return :unsolvable(:key_has_no_fit)

  placing = place_on_layout(own.fitted, key_solution.fitted)
  :solved(Solution {
    ..own,
    correction: correction.undo(placing, pivot),
    role: :follower(key_has_warning: key_solution.doubt() is not none),
  })
}

// Both fits include how the proof lay on the scanner, so undoing the key's cancels that.
fn place_on_layout(fitted: Fit, key_fit: Fit) -> Fit { fitted.then(key_fit.inverse()) }

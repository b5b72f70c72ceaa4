// Decides what to tell the operator about one plate.
import ./correction { Correction, shifts_back }
import ./fit { Fit, Tolerance, exact, is_balanced }
import ./geometry { Position }
import ./marks { Defect, Pair, meets_three_mark_rule }

pub data Solution {
  fitted: Fit,
  correction: Correction,
  kept: List<Pair>,     // the marks that were fitted
  flagged: List<Pair>,  // the kept marks that are far from the fit
}

pub type Unsolvable = breaks_rule(Defect) | no_fit

pub type Outcome = solved(Solution) | unsolvable(Unsolvable)

pub fn solve(pairs: [Pair], pivot: Position, tolerance: Tolerance) -> Outcome {
  claim (result is :unsolvable(:breaks_rule(_))) == not meets_three_mark_rule(pairs)
  claim if result is :solved(solution) {
    meets_three_mark_rule(solution.kept)
      and is_balanced(exact(solution.fitted), solution.kept)
      and shifts_back(solution.correction, solution.fitted, pivot)
  }

  if marks.three_mark_defect(pairs) is some(defect) { return :unsolvable(:breaks_rule(defect)) }
  fitted = fit.least_squares(pairs) else return :unsolvable(:no_fit)
  transform = fitted.transform()
  :solved(Solution {
    fitted,
    correction: correction.undo(fitted, pivot),
    kept: pairs,
    flagged: pairs.filter(pair => not transform.is_near(pair, tolerance)),
  })
}

// Why a solution's corrections shouldn't be trusted.
pub type Doubt = far_marks_kept

pub fn Solution.doubt(self) -> Doubt? {
  if @flagged.is_empty() { none } else { :far_marks_kept }
}

pub fn Outcome.is_trusted(self) -> Bool { self is :solved(solution) and solution.doubt() is none }

// Decides what to tell the operator about one plate.
part proofs/good_marks_are_clear_winner, proofs/unwarned_corrections_are_sound

import ./correction { Correction, is_within_limits, resizes_back, shifts_back, turns_back }
import ./exhaustive { agrees, beats, is_rival }
import ./fit { Fit, Microns, best_fit, exact, has_fit, is_balanced, is_within }
import ./gap { Gap }
import ./geometry { LayoutBox }
import ./marks { Defect, Pair, meets_three_mark_rule, spans_half }
import ./outliers { Consensus, max_marks_for_all_sets, split }

pub data Solution {
  fitted: Fit,
  correction: Correction,
  kept: List<Pair>,          // the marks that were fitted
  flagged: List<Pair> = [],  // the kept marks that are far from the fit
  dropped: List<Pair> = [],  // the outliers, which had no say in the fit
  has_rival: Bool = false,   // whether other marks agree nearly as well
  is_narrow: Bool,           // whether the kept marks span under half of the layout
  role: Role = :alone,
  gap: Gap? = none,  // how far it is from the key, if it's a follower with no warning
}

pub type Role =
  | alone                // there's no key, so its correction brings it to the layout
  | key                  // it's left alone, so its correction isn't printed
  | follower(KeyDoubts)  // its correction brings it to the key

// The reasons for a warning that a plate gets from the key.
pub data KeyDoubts {
  key_has_warning: Bool,
  lost_shared: Bool,  // whether half or more of the labels that they share were dropped from either
}

pub type Unsolvable = breaks_rule(Defect) | no_fit | key_has_no_fit

pub type Outcome = solved(Solution) | unsolvable(Unsolvable)

// Whether the plate is small enough for the rules that need all of its sets to be tried. The number
// is README.md's promise. It's written out, in place of `max_marks_for_all_sets`, so that changing
// that constant fails the proofs, and doesn't change what they say.
pub spec fn is_small(pairs: [Pair]) -> Bool { pairs.size <= 12 }

pub fn solve(pairs: [Pair], box: LayoutBox, tolerance: Microns) -> Outcome {
  // A plate is unsolvable if it breaks the three-mark rule, and otherwise only if its best fit is a
  // point. The reason that's given is true.
  claim (result is :unsolvable(:breaks_rule(_))) == not meets_three_mark_rule(pairs)
  claim if result is :unsolvable(reason) { is_true_of(reason, pairs) }

  // Each mark is kept or dropped. The kept ones meet the three-mark rule, and agree unless some are
  // flagged.
  claim if result is :solved(solution) {
    accounts_for_marks(solution, pairs, tolerance)
      and meets_three_mark_rule(solution.kept)
      and if solution.flagged.is_empty() { agrees(solution.kept, pairs, tolerance) }
  }

  // Nothing is dropped if all of the marks agree.
  claim if meets_three_mark_rule(pairs) and agrees(pairs, pairs, tolerance) {
    result is :solved(solution) and solution.kept == pairs
  }

  // On a small plate, marks are never dropped in favor of a worse set than one that agrees.
  claim if is_small(pairs) and result is :solved(solution) and not solution.dropped.is_empty() {
    solution.flagged.is_empty() and every set: List<Pair> {
      if agrees(set, pairs, tolerance) { not beats(set, solution.kept) }
    }
  }

  // Its far marks are dropped and not flagged, if the best set meets the three-mark rule.
  claim if is_small(pairs) {
    every set: List<Pair> {
      if agrees(set, pairs, tolerance) and beats_every_line(set, pairs, tolerance) {
        result is :solved(solution) and solution.flagged.is_empty()
      }
    }
  }

  // The corrections undo the least-squares fit of the kept marks.
  claim if result is :solved(solution) {
    is_balanced(exact(solution.fitted), solution.kept)
      and shifts_back(solution.correction, solution.fitted, box.pivot)
      and turns_back(solution.correction.turn, solution.fitted)
      and resizes_back(solution.correction, solution.fitted)
  }

  // It gets a warning just when there's a reason for one, and the warning is for the first.
  claim if result is :solved(solution) {
    solution.doubt() == first_reason(solution, pairs, box, tolerance)
  }

  // Those are the user's rules. These last two only serve other proofs. The first lets a plate be
  // given another role under a key, and the second lets two scans be compared.
  claim if result is :solved(solution) {
    solution.role is :alone
      and solution.gap is none
      and fit.is_proper(exact(solution.fitted))
      and records_its_marks(solution, pairs, box, tolerance)
  }

  claim if result is :solved(solution) {
    exact(solution.fitted) == best_fit(solution.kept)
      and solution.correction == correction.undo(solution.fitted, box.pivot)
  }

  // A plate that breaks the three-mark rule has no set that meets it.
  prove every set: List<Pair> {
    if agrees(set, pairs, tolerance) and meets_three_mark_rule(set) { meets_three_mark_rule(pairs) }
  } by {
    marks.more_marks_meet_rule(set, pairs)
  }

  // No fit shrinks the plate to a point. Saying so here saves the prover a long search.
  prove every set: List<Pair> {
    if has_fit(set) { fit.is_proper(best_fit(set)) }
  }

  if marks.three_mark_defect(pairs) is some(defect) { return :unsolvable(:breaks_rule(defect)) }

  proof fit.three_marks_have_fit(pairs)
  Selection { fitted, kept, flagged, dropped, has_rival } =
    select_marks(pairs, tolerance) else return :unsolvable(:no_fit)
  correction = correction.undo(fitted, box.pivot)
  is_narrow = marks.is_narrow(kept, box)
  solution = Solution { fitted, correction, kept, flagged, dropped, has_rival, is_narrow }

  // The claim on the warning follows from these two.
  prove records_its_marks(solution, pairs, box, tolerance)
  prove solution.kept.size + solution.dropped.size == pairs.size
  :solved(solution)
}

// The marks to fit, and their fit. The fields are as in a Solution.
data Selection {
  fitted: Fit,
  kept: List<Pair>,
  flagged: List<Pair> = [],
  dropped: List<Pair> = [],
  has_rival: Bool = false,
}

// Marks are dropped only if the best consensus meets the three-mark rule. The next best won't do,
// since it may have a smudge in place of a good mark. Otherwise all are kept, and the far ones are
// flagged. Returns none if they have no fit.
fn select_marks(pairs: [Pair], tolerance: Microns) -> Selection? {
  overall = fit.least_squares(pairs)

  // The claims on `solve` are proved through this code, and they need both of its steps.
  prove if agrees(pairs, pairs, tolerance) {
    overall is some(whole)
      and pairs.filter(pair => is_within(tolerance, exact(whole), pair)) == pairs
  }

  if overall is some(fitted) and split(pairs, fitted, tolerance).far.is_empty() {
    return Selection { fitted, kept: pairs }
  }

  best = outliers.find_consensus(pairs, tolerance)
  prove if best is some(found) and found.kept.size >= 3 { agrees(found.kept, pairs, tolerance) }
  if best is some(found) and marks.three_mark_defect(found.kept) is none {
    has_rival =
      pairs.size <= max_marks_for_all_sets and exhaustive.has_rival(found, pairs, tolerance)
    Consensus { fitted, kept, dropped } = found
    return Selection { fitted, kept, dropped, has_rival }
  }

  fitted = try overall
  Selection { fitted, kept: pairs, flagged: split(pairs, fitted, tolerance).far }
}

spec fn is_true_of(reason: Unsolvable, pairs: [Pair]) -> Bool {
  match reason {
    :breaks_rule(defect) => marks.has_defect(pairs, defect)
    :no_fit => fit.shrinks_to_point(pairs)
    :key_has_no_fit => false  // A plate that's solved alone has no key.
  }
}

// Whether `set` meets the three-mark rule, and beats each set that agrees but doesn't meet it.
spec fn beats_every_line(set: [Pair], pairs: [Pair], tolerance: Microns) -> Bool {
  meets_three_mark_rule(set) and every line: List<Pair> {
    if agrees(line, pairs, tolerance) and not meets_three_mark_rule(line) { beats(set, line) }
  }
}

// The first of the reasons for a warning that's true of the plate.
pub spec fn first_reason(
  solution: Solution,
  pairs: [Pair],
  box: LayoutBox,
  tolerance: Microns,
) -> Doubt? {
  dropped = pairs.size - solution.kept.size
  if solution.kept.any(pair => not is_within(tolerance, exact(solution.fitted), pair)) {
    :far_marks_kept
  } else if 2 * dropped >= pairs.size {
    :no_majority
  } else if solution.role is :key and not (-10_000 <= solution.correction.size.value() <= 10_000) {
    :wrong_size
  } else if solution.role is not :key and not is_within_limits(solution.correction) {
    :too_large
  } else if is_small(pairs)
      and dropped > 0
      and any set: List<Pair> { is_rival(set, solution.kept, pairs, tolerance) } {
    :rival_set
  } else if not is_small(pairs) and 4 * dropped > pairs.size {
    :many_dropped
  } else if not spans_half(solution.kept, box) {
    :narrow_span
  } else if solution.role is :follower(doubts) and doubts.key_has_warning {
    :key_has_warning
  } else if solution.role is :follower(doubts) and doubts.lost_shared {
    :shared_dropped
  } else {
    none
  }
}

// Whether `flagged`, `is_narrow` and `has_rival`, which `doubt` reads, are true of the marks. A key
// plate changes none of that.
spec fn records_its_marks(
  solution: Solution,
  pairs: [Pair],
  box: LayoutBox,
  tolerance: Microns,
) -> Bool {
  solution.flagged.is_empty()
      == solution.kept.all(pair => is_within(tolerance, exact(solution.fitted), pair))
    and solution.is_narrow == not spans_half(solution.kept, box)
    and solution.has_rival
      == (is_small(pairs)
        and solution.dropped.size > 0
        and any set: List<Pair> { is_rival(set, solution.kept, pairs, tolerance) })
}

// Each mark is kept or dropped, and it's listed as dropped or flagged just when it's far from the
// fit.
spec fn accounts_for_marks(solution: Solution, pairs: [Pair], tolerance: Microns) -> Bool {
  solution.kept.size + solution.dropped.size == pairs.size
    and (every pair in solution.kept { pairs.has(pair) })
    and (every pair in solution.dropped { pairs.has(pair) })
    and (every pair in solution.flagged { solution.kept.has(pair) })
    and every pair in pairs {
      solution.kept.has(pair) != solution.dropped.has(pair)
        and is_within(tolerance, exact(solution.fitted), pair)
          != (solution.dropped.has(pair) or solution.flagged.has(pair))
    }
}

// Why a solution's corrections shouldn't be trusted.
pub type Doubt =
  | far_marks_kept
  | no_majority
  | too_large
  | wrong_size
  | rival_set
  | many_dropped
  | narrow_span
  | key_has_warning
  | shared_dropped

pub fn Solution.doubt(self) -> Doubt? {
  if not @flagged.is_empty() { return :far_marks_kept }

  // With so many dropped, the kept marks may agree by chance, or be the ones that are wrong.
  if @dropped.size >= @kept.size { return :no_majority }

  // The key's shift and turn only show how the proof lay on the scanner.
  if @role is :key {
    if @correction.is_size_too_large() { return :wrong_size }
  } else if @correction.is_too_large() {
    return :too_large
  }

  if @has_rival { return :rival_set }

  // A large plate's search can miss the best set, and doesn't look for rivals.
  paired = @kept.size + @dropped.size
  if paired > max_marks_for_all_sets and 4 * @dropped.size > paired { return :many_dropped }

  // Marks on a small part of the sheet can't show how far out the rest of it is.
  if @is_narrow { return :narrow_span }
  if @role is :follower(doubts) and doubts.key_has_warning { return :key_has_warning }

  // On stretched paper, fits to different marks differ even where the crosses coincide.
  if @role is :follower(doubts) and doubts.lost_shared { return :shared_dropped }

  none
}

pub fn Outcome.is_trusted(self) -> Bool { self is :solved(solution) and solution.doubt() is none }

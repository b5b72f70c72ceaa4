import ./samples { at, mark }

fn outcome(pairs: [Pair]) -> Outcome { solve(pairs, at(350, 250), 50) }

fn solution_of(pairs: [Pair]) -> Solution {
  :solved(solution) = outcome(pairs) else panic("this plate is solvable")
  solution
}

fn breaks(defect: Defect) -> Outcome { :unsolvable(:breaks_rule(defect)) }

test "each way of breaking the three-mark rule is named" {
  expect outcome([]) == breaks(:too_few_marks)
  expect outcome([mark(0, 0), mark(9, 9)]) == breaks(:too_few_marks)
  expect outcome([mark(0, 0), mark(9, 9), mark(9, 9, 1)]) == breaks(:in_layout(:too_few_positions))
  expect outcome([mark(0, 0), mark(5, 0, 0, 0.002), mark(9, 0)]) == breaks(:in_layout(:on_one_line))
  expect outcome([mark(0, 0), mark(9, 0), mark(0, 9, 0, -9)])
    == breaks(:in_scan(:too_few_positions))
  expect outcome([mark(0, 0), mark(9, 0), mark(5, 9, 0, -9)]) == breaks(:in_scan(:on_one_line))
}

test "a mirrored square has no fit" {
  mirrored = [mark(0, 0, 9), mark(9, 0, -9), mark(9, 9, -9), mark(0, 9, 9)]
  expect outcome(mirrored) == :unsolvable(:no_fit)
}

test "three good marks are enough" {
  expect outcome([mark(0, 0, 0.3), mark(700, 0, 0.3), mark(0, 500, 0.3)]).is_trusted()
}

test "a smudge among three marks is flagged" {
  pairs = [mark(0, 0, 0.4), mark(700, 0), mark(0, 500)]
  solution = solution_of(pairs)
  expect solution.kept == pairs and solution.flagged.has(pairs[0])
  expect solution.doubt() == :far_marks_kept
}

test "a mark is far only if it's over the tolerance" {
  // The middle mark pulls the fit a fifth of the way toward itself, which leaves it 80 µm away.
  pairs = [mark(0, 0), mark(700, 0), mark(700, 500), mark(0, 500), mark(350, 250, 0.1)]
  expect solve(pairs, at(0, 0), 80) is :solved(loose) and loose.flagged.is_empty()
  expect solve(pairs, at(0, 0), 79) is :solved(tight) and tight.flagged == [pairs[4]]
}

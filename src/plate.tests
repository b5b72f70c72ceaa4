import random
import ./geometry { Coordinate, Millimeters, Position }
import ./model
import ./samples { ExtremeRows, at, doubtful_marks, extreme_marks, mark, plain_box, solution_in }

fn outcome(pairs: [Pair], box: LayoutBox = plain_box()) -> Outcome { solve(pairs, box, 50) }

fn solution_of(pairs: [Pair], box: LayoutBox = plain_box()) -> Solution {
  solution_in(outcome(pairs, box))
}

fn breaks(defect: Defect) -> Outcome { :unsolvable(:breaks_rule(defect)) }

test "each way of breaking the three-mark rule is named" {
  expect outcome([]) == breaks(:too_few_marks)
  expect outcome([mark(0, 0), mark(9, 9)]) == breaks(:too_few_marks)
  expect outcome([mark(0, 0), mark(9, 9), mark(9, 9, 1)]) == breaks(:in_layout(:too_few_positions))
  expect outcome([mark(0, 0), mark(5, 0, 0, 0.002), mark(9, 0)]) == breaks(:in_layout(:on_one_line))
  expect outcome([mark(0, 0), mark(9, 0), mark(0, 9, 0, -9)])
    == breaks(:in_scan(:too_few_positions))
  expect outcome([mark(0, 0), mark(9, 0), mark(5, 9, 0, -9)]) == breaks(:in_scan(:on_one_line))
}

test "a mirrored square has no fit" {
  mirrored = [mark(0, 0, 9), mark(9, 0, -9), mark(9, 9, -9), mark(0, 9, 9)]
  expect outcome(mirrored) == :unsolvable(:no_fit)
}

test "three good marks are enough" {
  expect outcome([mark(0, 0, 0.3), mark(700, 0, 0.3), mark(0, 500, 0.3)]).is_trusted()
}

test "a smudge among three marks is flagged" {
  pairs = [mark(0, 0, 0.4), mark(700, 0), mark(0, 500)]
  solution = solution_of(pairs)
  expect solution.kept == pairs and solution.flagged.has(pairs[0])
  expect solution.doubt() == :far_marks_kept
}

test "a mark is far only if it's over the tolerance" {
  // The middle mark pulls the fit a fifth of the way toward itself, which leaves it 80 µm away.
  pairs = [mark(0, 0), mark(700, 0), mark(700, 500), mark(0, 500), mark(350, 250, 0.1)]
  expect solve(pairs, plain_box(), 80) is :solved(loose)
    and loose.kept == pairs
    and loose.flagged.is_empty()
  expect solve(pairs, plain_box(), 79) is :solved(tight) and tight.dropped == [pairs[4]]
}

test "a mark that's a hair over the tolerance is dropped" {
  // The middle mark is 50.50000001 µm from the fit of all five, which a rough distance calls 50.
  corners = [mark(0, 0), mark(700, 0), mark(700, 500), mark(0, 500)]
  smudged = mark(350, 0, 2)
  middle = mark(350, 250, 0.063125, 0.000001)
  expect solution_of(corners[..] + [middle]).dropped == [middle]
  expect solution_of(corners[..] + [middle, smudged]).dropped == [middle, smudged]
}

test "a smudged corner is dropped, and doesn't move the answer" {
  good = [mark(0, 0, 0.02), mark(700, 0, 0.02), mark(0, 500, 0.02)]
  smudged = mark(700, 500, 0.3, -0.2)
  solution = solution_of([good[0], smudged, good[1], good[2]])
  expect solution.dropped == [smudged] and solution.doubt() is none
  expect solution.correction == solution_of(good).correction
}

test "the only mark off a line is flagged, since the rest couldn't do without it" {
  pairs = [mark(0, 0), mark(300, 0), mark(700, 0), mark(350, 500, 0.6)]
  solution = solution_of(pairs)
  expect solution.kept == pairs and solution.flagged.has(pairs[3])
  expect solution.doubt() == :far_marks_kept
}

test "a good mark isn't dropped to make room for a smudge that's the only mark off a line" {
  // The smudge is near the fit of itself and the last two marks on the line.
  pairs = [mark(0, 0), mark(350, 0), mark(700, 0), mark(0, 500, 0.2)]
  solution = solution_of(pairs)
  expect solution.dropped.is_empty() and solution.flagged.has(pairs[3])
  expect solution.doubt() == :far_marks_kept
}

test "a smudge that drags the fit away from the good marks is the one that's dropped" {
  // The far-off mark has so much leverage that the overall fit passes closest to it.
  pairs = [mark(0, 0), mark(100, 0), mark(100, 100), mark(0, 100), mark(700, 500, 2)]
  expect solution_of(pairs).dropped == [pairs[4]]
}

test "two marks whose labels were swapped are dropped" {
  good = [mark(0, 0), mark(350, 0), mark(0, 500)]
  swapped = [mark(700, 0, 0, 500), mark(700, 500, 0, -500)]
  solution = solution_of(good[..] + swapped)
  expect solution.kept == good and solution.dropped == swapped
}

test "good corners of a stretched sheet aren't dropped along with a smudge" {
  // Each corner is 35 µm from the fit of all four, and 70 µm from the fit of the other three.
  corners = [mark(0, 0), mark(500, 0, 0.1), mark(500, 500, 0.1), mark(0, 500)]
  expect solution_of(corners[..] + [mark(250, 0, 0, 1)]).kept == corners
}

test "two halves that disagree aren't trusted" {
  left = [mark(0, 0), mark(100, 250), mark(0, 500)]
  right = [mark(700, 0, 0, 3), mark(600, 250, 0, 3), mark(700, 500, 0, 3)]
  expect solution_of(left[..] + right).doubt() == :no_majority
}

// Two sets of three share the middle mark. The first is in register, and the second is 0.5% too
// large. Each has one mark that's out, by `first` and `second`.
fn two_wings(first: Millimeters, second: Millimeters) -> List<Pair> {
  [
    mark(350, 250),
    mark(150, 250),
    mark(150, 50, first),
    mark(550, 250, 1),
    mark(550, 450, 1 + second, 1),
  ]
}

test "a rival may have just four times the error, and no more" {
  (first, second, doubt) = each<(Millimeters, Millimeters, Doubt?)>(
    (0.01, 0.02, :rival_set),
    (0.01, 0.020001, none),
    (0, 0, :rival_set),
    (0, 0.000001, none),
  )
  pairs = two_wings(first, second)
  solution = solution_of(pairs, geometry.box_around(pairs.map(pair => pair.reference)))
  expect solution.kept.size == 3 and solution.doubt() == doubt
}

test "a rival counts even if it's on one line" {
  triangle = [mark(350, 250), mark(150, 250), mark(150, 50, 0.01)]
  line = [mark(350, 350, 0.01, 0.5), mark(350, 450, 0, 1)]
  solution = solution_of(triangle[..] + line)
  expect solution.kept == triangle and solution.doubt() == :rival_set
}

test "the six marks that agree are kept, though no three of them lead there" {
  pairs = [
    mark(10, 490, 0.1854, 0.038),
    mark(350, 250, 0.1592, -0.1274),
    mark(350, 490, 0.2948, -0.0807),
    mark(690, 10, 0.0722, -0.2759),
    mark(10, 250, 0.1424, -0.0358),
    mark(690, 250, -0.3371, -0.2582),
    mark(690, 490, 0.2728, -0.2704),
    mark(10, 10, 0.0973, -0.0445),
  ]
  expect solution_of(pairs).dropped == [pairs[3], pairs[5]]
}

// These sizes have every set tried, every three marks, and a sample of those.
test "of two sets of one size, the one that fits better is kept" {
  half = each(3, 6, 10, 15)
  tight =
    List.filled_by(half, i => mark(Millimeters(40 * i), Millimeters(500 * (i % 2)), microns(i % 3)))
  loose = List.filled_by(
    half,
    i => mark(Millimeters(40 * i + 20), Millimeters(500 * (i % 2)), microns(9 * (i % 3)), 3),
  )
  pairs = if each(true, false) { tight[..] + loose } else { loose[..] + tight }
  expect solution_of(pairs).kept == tight
}

fn expect_best_set(pairs: [Pair]) {
  if model.best_set(pairs, 50) is some(best) and marks.three_mark_defect(best) is none {
    solution = solution_of(pairs)
    expect solution.kept == best and solution.flagged.is_empty()
    expect solution.has_rival == model.has_rival(best, pairs, 50)
  } else {
    expect outcome(pairs) is not :solved(Solution { flagged: [], .. })
  }
}

test "the kept marks are the best of all the sets" (seed: u32) {
  var rng = random.new(seed)
  for count in 3..=8 { expect_best_set(doubtful_marks(count, edit rng)) }
}

test "the kept marks are the best of all the sets, on larger plates" {
  var rng = random.new(each(0..4))
  expect_best_set(doubtful_marks(each(9..=12), edit rng))
}

// A 700 by 500 mm sheet's marks, with the corners first. Each is shifted alike, with up to 5 µm of
// noise on each axis.
fn noisy_marks(count: Size, edit rng: random.Rng) -> List<Pair> {
  corners: List<(Int, Int)> = [(0, 0), (700, 0), (700, 500), (0, 500)]
  List.filled_by(count, i => {
    (x, y) = corners.get(i) else (20 + 15 * i, 20 + rng.below(460))
    mark(Millimeters(x), Millimeters(y), microns(295 + rng.below(11)), microns(rng.below(11) - 5))
  })
}

fn microns(count: Int) -> Millimeters { Millimeters.units(count * 1000) }

// Moves a mark by 0.3 to 3 mm on each axis.
fn smudge(edit pair: Pair, edit rng: random.Rng) {
  [dx, dy] = List.filled_by(2, _ => microns((300 + rng.below(2700)) * (2 * rng.below(2) - 1)))
    else panic("there are two")
  pair.scanned = at(pair.scanned.x + dx, pair.scanned.y + dy)
}

test "only a plate with over 12 marks gets a warning for losing over a quarter" {
  (count, smudged_count, doubt) = each<(Size, Size, Doubt?)>(
    (12, 5, none),
    (13, 3, none),
    (13, 4, :many_dropped),
    (24, 6, none),
    (24, 7, :many_dropped),
    (24, 12, :no_majority),
  )
  var rng = random.new(1)
  var pairs = noisy_marks(count, edit rng)
  for edit pair in pairs[count - smudged_count..] { smudge(edit pair, edit rng) }
  solution = solution_of(pairs)
  expect solution.dropped.size == smudged_count and solution.doubt() == doubt
}

test "too large comes after a lost majority, and before a lost quarter" {
  (smudged_count, doubt) = each<(Size, Doubt)>((8, :no_majority), (5, :too_large))
  var rng = random.new(1)
  var pairs = noisy_marks(16, edit rng)
  for edit pair in pairs { pair.scanned.x += 20 }
  for edit pair in pairs[16 - smudged_count..] { smudge(edit pair, edit rng) }
  solution = solution_of(pairs)
  expect solution.dropped.size == smudged_count and solution.doubt() == doubt
}

test "a narrow span comes after a rival and a lost quarter" {
  wide = geometry.box_around([at(0, 0), at(7000, 500)])
  expect solution_of(two_wings(0.01, 0.02), wide).doubt() == :rival_set

  (smudged_count, doubt) = each<(Size, Doubt)>((5, :many_dropped), (4, :narrow_span))
  var rng = random.new(1)
  var pairs = noisy_marks(16, edit rng)
  for edit pair in pairs[16 - smudged_count..] { smudge(edit pair, edit rng) }
  expect solution_of(pairs, wide).doubt() == doubt
}

test "the span is judged to the nanometer, even on the largest layout" {
  largest = geometry.box_around([at(-1e6, -1e6), at(1e6, 1e6)])
  (x, y, doubt) = each<(Coordinate, Coordinate, Doubt?)>(
    (1e6, 1e6, none),
    (0, 0, none),
    (-0.000001, 0, :narrow_span),
    (0, -0.000001, :narrow_span),
  )
  expect solution_of([mark(-1e6, -1e6), mark(x, -1e6), mark(-1e6, y)], largest).doubt() == doubt
}

type MarkCount = Int where 4 <= it <= 40

test "smudges on under half the marks give the answer of the clean marks alone" (
  count: MarkCount,
  seed: u32,
) {
  var rng = random.new(seed)
  var pairs = noisy_marks(count, edit rng)
  rng.shuffle(edit pairs)
  smudged_count = 1 + rng.below((count - 1) / 2)
  for edit pair in pairs[..smudged_count] { smudge(edit pair, edit rng) }
  clean = pairs[smudged_count..]
  if not outcome(clean).is_trusted() { return }  // The clean marks may happen to be on one line.

  solution = solution_of(pairs)
  expect solution.dropped == pairs[..smudged_count]
  expect solution.correction == solution_of(clean).correction
  expect solution.doubt()
    == if model.has_rival(clean, pairs, 50) {
      :rival_set
    } else if count > 12 and 4 * smudged_count > count {
      :many_dropped
    } else {
      none
    }
}

// Most of the marks are in a row, as along a color bar. The sizes have every set tried, every three
// marks, and a sample of those.
test "a good mark is never dropped on account of one smudge" (seed: u32) {
  var rng = random.new(seed)
  in_row = each(3, 4, 6, 13, 24)
  var pairs = List.filled_by(in_row, i => mark(Millimeters(700 * i / (in_row - 1)), 0))
  for i in 0..=rng.below(2) {
    pairs.push(mark(Millimeters(rng.below(700)), Millimeters(500 - 100 * i)))
  }

  // Half of the time it's a mark off the row. It's moved by 60 to 400 µm.
  smudged = if rng.below(2) == 0 { in_row } else { rng.below(pairs.size) }
  offset = microns((60 + rng.below(340)) * (2 * rng.below(2) - 1))
  Position { x, y } = pairs[smudged].scanned
  pairs[smudged].scanned = if rng.below(2) == 0 { at(x + offset, y) } else { at(x, y + offset) }
  expect solution_of(pairs).dropped.all(pair => pair == pairs[smudged])
}

test "extreme positions get an answer" (rows: ExtremeRows, extra: u8) {
  pairs = extreme_marks(rows, extra)
  if outcome(pairs) is :solved(solution) {
    expect marks.three_mark_defect(solution.kept) is none
    expect pairs.all(pair => solution.fitted.transform().rough_distance(pair).is_finite())
  }
}

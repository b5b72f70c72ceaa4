import random
import ./model { Model }
import ./samples { at, doubtful_sheet, mark, stretched_sheet }

fn report_for(pairs: [Pair]) -> Report {
  scanned: Marks = Map.of(pairs, pair => (pair.label, pair.scanned))
  layout: Marks = Map.of(pairs, pair => (pair.label, pair.reference))
  build(Map.of_pairs([("K", scanned)]), layout, 50)
}

// Shifts the plate by up to `most` mm, and turns and resizes it by up to that much in a meter.
fn misplace(edit pairs: [Pair], edit rng: random.Rng, most: F64 = 2) {
  [x, y, a, b] = List.filled_by(4, _ => most * (2 * rng.float() - 1)) else panic("there are four")
  press = Model {
    from: geometry.Point { x: 0, y: 0 },
    to: geometry.Point { x: x * 1e6, y: y * 1e6 },
    a: 1 + a / 1000,
    b: b / 1000,
  }

  for edit pair in pairs {
    landed = press.place(pair.scanned.point())
    pair.scanned = at(from_nanometers(landed.x), from_nanometers(landed.y))
  }
}

fn from_nanometers(length: F64) -> Millimeters {
  Millimeters.units(length.to_int() else panic("it's on the sheet"))
}

// Expects one line to start with `prefix`, and returns the number that follows.
fn number_after(prefix: Str, lines: [Text]) -> F64 {
  [rest] = lines.filter_map(line => line.strip_prefix(prefix).map(tail => "{tail}"))
    else panic("there isn't just one line for {prefix}")
  rest.cut(' ').0.trim_suffix("°").to_float() else panic("{rest} has no number")
}

fn expect_number(lines: [Text], prefix: Str, value: F64, step: F64 = 1) {
  expect (number_after(prefix, lines) - value).abs() <= 0.500_001 * step
}

test "every number that's printed is the plain model's, rounded" (seed: u32) {
  var rng = random.new(seed)
  var pairs = doubtful_sheet(5 + rng.below(3), edit rng)
  misplace(edit pairs, edit rng)
  var best = model.best_set(pairs, 50)
  if best is some(set) and marks.three_mark_defect(set) is not none { best = none }
  kept = best else pairs
  fitted = Model(kept)

  report = report_for(pairs)
  lines = report.plates[0].lines
  pivot = report.pivot.point()
  shift = (pivot - fitted.place(pivot)) / 1000
  expect lines[0] == "K: fitted to {kept.size} of {pairs.size} marks"
  expect_number(lines, "  shift x  ", shift.x)
  expect_number(lines, "  shift y  ", shift.y)
  expect_number(lines, "  turn     ", -fitted.b.atan2(fitted.a).to_degrees(), step: 0.01)
  expect_number(lines, "  size     ", 1e6 / fitted.a.hypot(fitted.b) - 1e6)

  heading = if best is none { "flagged" } else { "dropped" }
  for pair in pairs.filter(pair => fitted.microns_from(pair) > 50.5) {
    expect_number(lines, "  {heading}  {pair.label}, ", fitted.microns_from(pair))
  }

  expect report.is_trusted()
    == (best is not none and 2 * kept.size > pairs.size and not model.has_rival(kept, pairs, 50))
}

test "perfect marks have no warning just when the printed numbers are within the limits" (
  seed: u32,
) {
  var rng = random.new(seed)
  var pairs = [mark(-350, -250), mark(350, -250), mark(350, 250), mark(-350, 250)]
  misplace(edit pairs, edit rng, most: each(11.0, 20.0, 2000.0))
  Section { lines, is_trusted } = report_for(pairs).plates[0]
  limits = [("  shift x  ", 1e4), ("  shift y  ", 1e4), ("  turn     ", 1.0), ("  size     ", 1e4)]
  expect is_trusted == limits.all(((prefix, limit)) => number_after(prefix, lines).abs() <= limit)
}

test "marks that aren't in the layout don't count toward a quarter" {
  (count, smudged_count, is_trusted) = each((12, 5, true), (13, 4, false))
  pairs = List.filled_by(count, i => {
    smudge = Millimeters(if i < smudged_count { i + 1 } else { 0 })
    mark(Millimeters(50 * i), Millimeters(500 * (i % 2)), smudge)
  })

  var scanned: Marks = Map.of(pairs, pair => (pair.label, pair.scanned))
  for i in 0..8 { scanned["extra {i}"] = at(0, 0) }
  layout: Marks = Map.of(pairs, pair => (pair.label, pair.reference))
  section = report_on("K", scanned, layout, at(0, 0), 50)
  expect section.lines[0] == "K: fitted to {count - smudged_count} of {count + 8} marks"
  expect section.is_trusted == is_trusted
}

// The two halves fit equally well, so only the labels can decide between them. The larger plates
// have their marks sampled.
test "the order of the rows doesn't change the report" (seed: u32) {
  var rng = random.new(seed)
  half = each(3, 7, 12)
  var pairs = List<Pair>()
  for i in 0..half {
    y = Millimeters(500 * (i % 2))
    pairs.extend([mark(Millimeters(50 * i), y), mark(Millimeters(50 * i + 25), y, 0, 3)])
  }

  before = report_for(pairs)
  rng.shuffle(edit pairs)
  expect report_for(pairs) == before
}

// Gives the marks new labels, in another order, and expects the same title and corrections if the
// plate has no warning.
fn expect_labels_not_to_matter(take pairs: List<Pair>, edit rng: random.Rng) {
  before = report_for(pairs).plates[0]
  rng.shuffle(edit pairs)
  for i, edit pair in pairs { pair.label = "{i}" }
  after = report_for(pairs).plates[0]
  expect after.is_trusted == before.is_trusted
  if before.is_trusted { expect after.lines[..5] == before.lines[..5] }
}

test "renaming the labels never changes corrections that have no warning" (seed: u32) {
  var rng = random.new(seed)
  for count in 4..=8 {
    expect_labels_not_to_matter(stretched_sheet(count, edit rng), edit rng)
    expect_labels_not_to_matter(doubtful_sheet(count, edit rng), edit rng)
  }
}

test "renaming the labels never changes corrections that have no warning, on larger plates" {
  var rng = random.new(each(0..4))
  expect_labels_not_to_matter(stretched_sheet(each(9..=12), edit rng), edit rng)
}

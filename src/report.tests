import random
import ./fit { Microns }
import ./geometry { Point }
import ./job { KeyChoice }
import ./model { Model }
import ./samples { at, doubtful_marks, mark, stretched_marks }

// The plates are named 0, 1 and so on, and the layout has the marks of them all.
fn input_for(plates: [List<Pair>]) -> (Map<Text, Marks>, Marks) {
  var scans = Map<Text, Marks>(), layout: Marks = Map()
  for i, pairs in plates {
    scans["{i}"] = Map.of(pairs, pair => (pair.label, pair.scanned))
    for pair in pairs { layout[pair.label] = pair.reference }
  }

  (scans, layout)
}

fn report_for(pairs: [Pair]) -> Report {
  (scans, layout) = input_for([copy pairs])
  build(scans, Setup(scans, layout, 50))
}

// Reports on a key and the plates that follow it.
fn key_report(plates: [List<Pair>], limit: Microns = 100, is_brief: Bool = false) -> Report {
  (scans, layout) = input_for(plates)
  build(scans, Setup(scans, layout, 50, KeyChoice { name: "0", limit }), is_brief)
}

// Shifts the plate by up to `most` mm, and turns and resizes it by up to that much in a meter.
fn misplace(edit pairs: [Pair], edit rng: random.Rng, most: F64 = 2) {
  [x, y, a, b] = List.filled_by(4, _ => most * (2 * rng.float() - 1)) else panic("there are four")
  press = Model {
    from: Point { x: 0, y: 0 },
    to: Point { x: x * 1e6, y: y * 1e6 },
    a: 1 + a / 1000,
    b: b / 1000,
  }

  for edit pair in pairs { pair.scanned = land(press, pair.scanned) }
}

fn land(press: Model, position: Position) -> Position {
  landed = press.place(position.point())
  at(from_nanometers(landed.x), from_nanometers(landed.y))
}

fn from_nanometers(length: F64) -> Millimeters {
  Millimeters.units(length.to_int() else panic("it's on the sheet"))
}

// Expects one line to start with `prefix`, and returns the number that follows.
fn number_after(prefix: Str, lines: [Text]) -> F64 {
  [rest] = lines.filter_map(line => line.strip_prefix(prefix).map(tail => "{tail}"))
    else panic("there isn't just one line for {prefix}")
  rest.cut(' ').0.trim_suffix("°").to_float() else panic("{rest} has no number")
}

fn expect_number(lines: [Text], prefix: Str, value: F64, step: F64 = 1) {
  expect (number_after(prefix, lines) - value).abs() <= 0.500_001 * step
}

// Expects the printed corrections to undo `fitted`.
fn expect_corrections(lines: [Text], fitted: Model, pivot: Point) {
  shift = (pivot - fitted.place(pivot)) / 1000
  expect_number(lines, "  shift x  ", shift.x)
  expect_number(lines, "  shift y  ", shift.y)
  expect_number(lines, "  turn     ", -fitted.b.atan2(fitted.a).to_degrees(), step: 0.01)
  expect_number(lines, "  size     ", size_correction(fitted))
}

fn size_correction(fitted: Model) -> F64 { 1e6 / fitted.a.hypot(fitted.b) - 1e6 }

// What the plain model makes of a plate's marks.
data Modeled {
  fitted: Model,
  kept_count: Size,
  far_heading: Text,     // how its far marks should be listed
  has_good_marks: Bool,  // whether they call for no warning
}

fn modeled(pairs: [Pair], layout: [Pair]) -> Modeled {
  if model.best_set(pairs, 50) is some(kept) and marks.three_mark_defect(kept) is none {
    has_good_marks = 2 * kept.size > pairs.size
      and not model.has_rival(kept, pairs, 50)
      and not model.is_narrow(kept, layout)
    return Modeled {
      fitted: Model(kept),
      kept_count: kept.size,
      far_heading: "dropped",
      has_good_marks,
    }
  }

  Modeled {
    fitted: Model(pairs),
    kept_count: pairs.size,
    far_heading: "flagged",
    has_good_marks: false,
  }
}

test "every number that's printed is the plain model's, rounded" (seed: u32) {
  var rng = random.new(seed)
  var pairs = doubtful_marks(5 + rng.below(3), edit rng)
  misplace(edit pairs, edit rng)
  Modeled { fitted, kept_count, far_heading, has_good_marks } = modeled(pairs, layout: pairs)

  report = report_for(pairs)
  lines = report.plates[0].lines
  expect lines[0] == "0: fitted to {kept_count} of {pairs.size} marks"
  expect_corrections(lines, fitted, box_center(pairs))
  for pair in pairs.filter(pair => fitted.microns_from(pair) > 50.5) {
    expect_number(lines, "  {far_heading}  {pair.label}, ", fitted.microns_from(pair))
  }

  expect report.is_trusted() == has_good_marks
}

test "perfect marks have no warning just when the printed numbers are within the limits" (
  seed: u32,
) {
  var rng = random.new(seed)
  var pairs = [mark(-350, -250), mark(350, -250), mark(350, 250), mark(-350, 250)]
  misplace(edit pairs, edit rng, most: each(11.0, 20.0, 2000.0))
  Section { lines, is_trusted } = report_for(pairs).plates[0]
  expect is_trusted == prints_within_limits(lines)
}

fn prints_within_limits(lines: [Text]) -> Bool {
  limits = [("  shift x  ", 1e4), ("  shift y  ", 1e4), ("  turn     ", 1.0), ("  size     ", 1e4)]
  limits.all(((prefix, limit)) => number_after(prefix, lines).abs() <= limit)
}

test "marks that aren't in the layout don't count toward a quarter" {
  (count, smudged_count, is_trusted) = each((12, 5, true), (13, 4, false))
  pairs = List.filled_by(count, i => {
    smudge = Millimeters(if i < smudged_count { i + 1 } else { 0 })
    mark(Millimeters(50 * i), Millimeters(500 * (i % 2)), smudge)
  })

  var (scans, layout) = input_for([pairs])
  for i in 0..8 { scans["0"]["extra {i}"] = at(0, 0) }
  section = build(scans, Setup(scans, layout, 50)).plates[0]
  expect section.lines[0] == "0: fitted to {count - smudged_count} of {count + 8} marks"
  expect section.is_trusted == is_trusted
}

// The two halves fit equally well, so only the labels can decide between them. The larger plates
// have their marks sampled.
test "the order of the rows doesn't change the report" (seed: u32) {
  var rng = random.new(seed)
  half = each(3, 7, 12)
  var pairs = List<Pair>()
  for i in 0..half {
    y = Millimeters(500 * (i % 2))
    pairs.extend([mark(Millimeters(50 * i), y), mark(Millimeters(50 * i + 25), y, 0, 3)])
  }

  before = report_for(pairs)
  rng.shuffle(edit pairs)
  expect report_for(pairs) == before
}

// Gives the marks new labels, in another order, and expects the same title and corrections if the
// plate has no warning.
fn expect_labels_not_to_matter(take pairs: List<Pair>, edit rng: random.Rng) {
  before = report_for(pairs).plates[0]
  rng.shuffle(edit pairs)
  for i, edit pair in pairs { pair.label = "{i}" }
  after = report_for(pairs).plates[0]
  expect after.is_trusted == before.is_trusted
  if before.is_trusted { expect after.lines[..5] == before.lines[..5] }
}

test "renaming the labels never changes corrections that have no warning" (seed: u32) {
  var rng = random.new(seed)
  for count in 4..=8 {
    expect_labels_not_to_matter(stretched_marks(count, edit rng), edit rng)
    expect_labels_not_to_matter(doubtful_marks(count, edit rng), edit rng)
  }
}

test "renaming the labels never changes corrections that have no warning, on larger plates" {
  var rng = random.new(each(0..4))
  expect_labels_not_to_matter(stretched_marks(each(9..=12), edit rng), edit rng)
}

// A key and one other plate, which are laid on the scanner at any angle, and up to 100 mm off.
fn hand_laid_proof(edit rng: random.Rng) -> List<List<Pair>> {
  lay = model.adjustment(
    Point { x: 1e5 * rng.float(), y: -1e5 * rng.float() },
    360 * rng.float(),
    0,
    Point { x: 0, y: 0 },
  )
  List.filled_by(2, _ => {
    var pairs = doubtful_marks(4 + rng.below(4), edit rng)
    misplace(edit pairs, edit rng, most: [0.02, 0.1, 0.5, 9.0][rng.below(4)])
    for edit pair in pairs { pair.scanned = land(lay, pair.scanned) }
    pairs
  })
}

fn printed_shift(lines: [Text]) -> Point {
  Point { x: number_after("  shift x  ", lines), y: number_after("  shift y  ", lines) }
}

fn box_corners(pairs: [Pair]) -> List<Point> {
  xs = pairs.map(pair => pair.reference.x).sorted()
  ys = pairs.map(pair => pair.reference.y).sorted()
  last = pairs.size - 1
  [(0, 0), (0, last), (last, 0), (last, last)].map(((i, j)) => at(xs[i], ys[j]).point())
}

fn box_center(pairs: [Pair]) -> Point {
  [low, _, _, high] = box_corners(pairs) else panic("there are four")
  (low + high) / 2
}

fn expect_key_report_to_match_model(key: [Pair], own: [Pair], limit: Microns) {
  report = key_report([copy key, copy own], limit)
  lines = report.plates[1].lines
  (key_model, own_model) = (modeled(key, key + own), modeled(own, key + own))
  placing = own_model.fitted.placed_by(key_model.fitted)
  pivot = box_center(key + own)
  expect_corrections(lines, placing, pivot)

  key_size = size_correction(key_model.fitted).round_half_even()
  is_key_trusted = key_model.has_good_marks and key_size.abs() <= 1e4
  is_trusted = is_key_trusted
    and own_model.has_good_marks
    and prints_within_limits(lines)
    and not model.drops_half_of_shared(key, own, 50)
  expect report.plates.map(section => section.is_trusted) == [is_key_trusted, is_trusted]
  if not is_trusted {
    expect not lines.any(line => ["  apart", "  left", "  verdict"].any(s => line.starts_with(s)))
    return
  }

  press = model.adjustment(printed_shift(lines), number_after("  turn     ", lines), 0, pivot)
  var apart = 0.0, left = 0.0
  for corner in box_corners(key + own) {
    apart = max(apart, model.microns_between(placing.place(corner), corner))
    left = max(left, model.microns_between(press.place(placing.place(corner)), corner))
  }

  expect_number(lines, "  apart    ", apart)
  expect_number(lines, "  left     ", left)
  expect lines[7]
    == if number_after("  apart    ", lines) <= F64(limit) {
      "  verdict  in register"
    } else if number_after("  left     ", lines) <= F64(limit) {
      "  verdict  shift and turn it"
    } else {
      "  verdict  the shift and turn won't be enough"
    }
}

fn meet_the_rule(plates: [List<Pair>]) -> Bool {
  plates.all(pairs => marks.three_mark_defect(pairs) is none)
}

test "with a key, every number, warning and verdict is the plain model's" (seed: u32) {
  var rng = random.new(seed)
  for _ in 0..4 {
    plates = hand_laid_proof(edit rng)
    if meet_the_rule(plates) {
      expect_key_report_to_match_model(plates[0], plates[1], rng.below(300))
    }
  }
}

// The box is at most 690 by 480 mm, so 0.005° is 36.7 µm at a corner. The shift and the size add
// under 1 µm. That's on the layout, and a key that's too large by 1% or so makes it that much more.
test "following the corrections brings a plate's fit onto the key's" (seed: u32) {
  var rng = random.new(seed)
  plates = hand_laid_proof(edit rng)
  if not meet_the_rule(plates) { return }

  lines = key_report(plates).plates[1].lines
  (turn, size) = (number_after("  turn     ", lines), number_after("  size     ", lines))
  layout = copy plates[0] + plates[1]
  press = model.adjustment(printed_shift(lines), turn, size, box_center(layout))
  key_fit = modeled(plates[0], layout).fitted
  placing = modeled(plates[1], layout).fitted.placed_by(key_fit)
  for corner in box_corners(layout) {
    scanned_again = key_fit.place(press.place(placing.place(corner)))
    expect model.microns_between(scanned_again, key_fit.place(corner)) < 38.2
  }
}

// Plates that have ties, rivals, far marks and sizes of every kind. Their scanned positions are
// multiples of 25 nm.
fn doubtful_proof(most_marks: Size, edit rng: random.Rng) -> List<List<Pair>> {
  List.filled_by(3, _ => {
    count = most_marks - rng.below(5)
    var pairs = if rng.below(2) == 0 {
      stretched_marks(count, edit rng)
    } else {
      doubtful_marks(count, edit rng)
    }

    if rng.below(3) == 0 { misplace(edit pairs, edit rng, most: 14) }
    for edit pair in pairs {
      Position { x, y } = pair.scanned
      pair.scanned = at(Millimeters.units(x.units / 25 * 25), Millimeters.units(y.units / 25 * 25))
    }

    pairs
  })
}

// Turns the scan exactly, by an angle whose cosine and sine are in 25ths, and moves it by up to 900
// m.
fn expect_lay_not_to_matter(take plates: List<List<Pair>>, edit rng: random.Rng) {
  before = key_report(plates)
  var (cosine, sine) = [(25, 0), (24, 7), (20, 15), (15, 20), (7, 24)][rng.below(5)]
  for _ in 0..rng.below(4) { (cosine, sine) = (-sine, cosine) }
  [dx, dy] = List.filled_by(2, _ => rng.below(1_800_000_000_000) - 900_000_000_000)
    else panic("there are two")
  for edit pairs in plates {
    for edit pair in pairs {
      (x, y) = (pair.scanned.x.units / 25, pair.scanned.y.units / 25)
      pair.scanned = at(
        Millimeters.units(cosine * x - sine * y + dx),
        Millimeters.units(sine * x + cosine * y + dy),
      )
    }
  }

  expect key_report(plates) == before
}

test "with a key, moving and turning the whole scan never changes the report" (seed: u32) {
  var rng = random.new(seed)
  for _ in 0..3 {
    expect_lay_not_to_matter(doubtful_proof(7, edit rng), edit rng)
  }
}

test "with a key, moving and turning the whole scan never changes the report, on larger plates" {
  var rng = random.new(each(0..4))
  expect_lay_not_to_matter(doubtful_proof(12, edit rng), edit rng)
}

test "with a key, renaming the labels never changes corrections that have no warning" (seed: u32) {
  var rng = random.new(seed)
  var plates = doubtful_proof(7, edit rng)
  before = key_report(plates)
  var labels = Set.of(plates.flat_map(pairs => pairs.map(pair => pair.label))).keys()
  rng.shuffle(edit labels)
  for edit pairs in plates {
    for edit pair in pairs {
      pair.label = "{labels.find(pair.label) else panic("it's listed")}"
    }
  }

  after = key_report(plates)
  for i in 1..plates.size {
    expect after.plates[i].is_trusted == before.plates[i].is_trusted
    if before.plates[i].is_trusted {
      expect after.plates[i].lines[..8] == before.plates[i].lines[..8]
    }
  }
}

// What `--brief` should make of a plate's section, going by the text of the full one.
fn shortened(name: Str, full: Section) -> Section {
  if not full.lines.has("  verdict  in register") { return full }

  var lines: List<Text> = [
    "{name}: in register, {number_after("  apart    ", full.lines)} µm from 0",
  ]
  lines.append(
    full.lines.filter(line => ["  dropped", "  flagged", "  ignored"].any(s => line.starts_with(s)))
  )
  Section { ..full, lines }
}

test "--brief changes only the plates that are in register, and hides none of their marks" (
  seed: u32,
) {
  var rng = random.new(seed)
  for plates in [
    hand_laid_proof(edit rng),
    hand_laid_proof(edit rng),
    doubtful_proof(7, edit rng),
  ] {
    limit = rng.below(1000)
    full = key_report(plates, limit)
    sections = List.filled_by(plates.size, i => shortened("{i}", full.plates[i]))
    expect key_report(plates, limit, is_brief: true) == Report { ..full, plates: sections }
  }
}

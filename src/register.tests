import ./geometry { Millimeters }
import ./plate { Doubt }
import ./samples { ExtremeRows, at, extreme_marks, mark, plain_box, solution_in }

fn key_of(pairs: [Pair]) -> Key { Key("K", pairs, plain_box(), 50, limit: 100) }

fn follower(pairs: [Pair], key: Key, box: LayoutBox = plain_box()) -> Solution {
  solution_in(solve_other(pairs, key, box, 50))
}

// Marks in two rows that are all shifted by `dx`. The first `smudged` are each out by another
// amount.
fn two_rows(count: Size, smudged: Size = 0, dx: Millimeters = 0) -> List<Pair> {
  List.filled_by(count, i => {
    smudge = Millimeters(if i < smudged { (i + 1) * (i + 1) } else { 0 })
    mark(Millimeters(50 * i), Millimeters(500 * (i % 2)), dx + smudge)
  })
}

test "the key's size may be corrected by just 10000 µm/m, either way" {
  (length, doubt) = each<(Millimeters, Doubt?)>(
    (1010, none),
    (1010.0005, none),
    (1010.001, :wrong_size),
    (990, none),
    (989.999, :wrong_size),
  )
  dx = 1000 - length
  pairs = [mark(0, 0), mark(length, 0, dx), mark(0, length, 0, dx)]
  expect solution_in(key_of(pairs).outcome).doubt() == doubt
}

test "the key's wrong size comes where too large does" {
  (count, smudged, doubt) =
    each<(Size, Size, Doubt)>((3, 1, :far_marks_kept), (8, 4, :no_majority), (13, 4, :wrong_size))
  var pairs = two_rows(count, smudged)
  for edit pair in pairs { pair.scanned = at(pair.scanned.x * 2, pair.scanned.y * 2) }
  expect solution_in(key_of(pairs).outcome).doubt() == doubt
}

test "any warning on the key reaches the other plates, after their own" {
  (count, smudged, doubt) = each<(Size, Size, Doubt)>(
    (3, 1, :far_marks_kept),
    (8, 4, :no_majority),
    (13, 4, :many_dropped),
    (7, 0, :narrow_span),
  )
  key = key_of(two_rows(count, smudged, dx: 30))
  expect solution_in(key.outcome).doubt() == doubt
  expect follower(two_rows(8, dx: 30), key).doubt() == :key_has_warning
  expect follower(two_rows(5, dx: 30), key).doubt() == :narrow_span
  expect follower(two_rows(5), key).doubt() == :too_large
  expect follower(two_rows(13, 4, dx: 30), key).doubt() == :many_dropped
}

test "lost shared marks come last, after the key's warning and a narrow span" {
  // The key drops the first three marks, and the plate has only the first six.
  key = key_of(two_rows(12, 3))
  narrow = two_rows(6)
  wide = narrow[..] + [mark(700, 250)]
  expect follower(wide, key).doubt() == :shared_dropped
  expect follower(narrow, key).doubt() == :narrow_span
  expect follower(wide, key_of(two_rows(7, 3))).doubt() == :key_has_warning
  expect follower(two_rows(7)[..] + [mark(700, 250)], key).doubt() is none
}

test "one shared label is enough for a warning, if it's dropped from either plate" {
  (on_key, on_plate) = (each<Millimeters>(0, 1), each<Millimeters>(0, 1))
  key = key_of([mark(0, 0), mark(690, 0), mark(0, 490), mark(690, 490), mark(350, 250, on_key)])
  own = [mark(9, 9), mark(700, 9), mark(9, 500), mark(700, 500), mark(350, 250, on_plate)]
  expect follower(own, key).doubt()
    == if on_key == 0 and on_plate == 0 { none } else { :shared_dropped }
}

test "what's left with no turn is rounded exactly, with ties to even" {
  // The plate is larger than the key. That moves each corner of this box by five times `step`.
  (step, left) = each<(Millimeters, Int)>((0.0201, 100), (0.020101, 101), (0.0203, 102))
  box = geometry.box_around([at(-50, -50), at(750, 550)])
  key = key_of(two_rows(8))
  pairs = [(-1, -1), (1, -1), (1, 1), (-1, 1)].map(((x, y)) => {
    mark(Millimeters(350 + 400 * x), Millimeters(250 + 300 * y), step * 4 * x + 1, step * 3 * y)
  })

  measured = follower(pairs, key, box).gap else panic("it has no warning")
  expect measured.left.to_int() == left
  expect measured.verdict == if left == 100 { :shift_and_turn } else { :not_enough }
}

test "extreme positions get an answer" (key_rows: ExtremeRows, rows: ExtremeRows, extra: u8) {
  key = key_of(extreme_marks(key_rows, extra))
  pairs = extreme_marks(rows, extra / 3)
  expect (solve_other(pairs, key, plain_box(), 50) is :solved(_))
    == (key.outcome is :solved(_) and plate.solve(pairs, plain_box(), 50) is :solved(_))
}

test "the largest plate can follow the smallest key, and the smallest the largest" {
  (near, far) =
    ([at(0, 0), at(0.000001, 0), at(0, 0.000001)], [at(-1e6, -1e6), at(1e6, -1e6), at(-1e6, 1e6)])
  shrunk = List.filled_by(3, i => Pair { label: "{i}", reference: far[i], scanned: near[i] })
  grown = List.filled_by(3, i => Pair { label: "{i}", reference: near[i], scanned: far[i] })
  expect follower(grown, key_of(shrunk)).correction.size.to_int() == -1_000_000
  expect follower(shrunk, key_of(grown)).correction.size.decimal()
    == "3999999999999999999999999000000"
  expect follower(shrunk, key_of(shrunk)).doubt() == :key_has_warning
}

import ./geometry { Millimeters }
import ./marks { Pair }
import ./samples { at, fit_of, mark }

fn summary(pairs: [Pair], pivot: Position = Position { x: 0, y: 0 }) -> Text {
  Correction { shift_x, shift_y, turn, size } = undo(fit_of(pairs), pivot)
  "{shift_x} {shift_y} {turn} {size}"
}

fn shifted(dx: Millimeters, dy: Millimeters) -> Text {
  summary([mark(10.1, 10.7, dx, dy), mark(690.3, 10.7, dx, dy), mark(10.1, 490.9, dx, dy)])
}

test "a shift is undone" {
  expect shifted(0, 0) == "0 0 0.00 0"
  expect shifted(0.12, -0.035) == "-120 35 0.00 0"
}

test "half a micron goes to the even one, and a nanometer more doesn't" {
  expect shifted(0.0005, 0.0015) == "0 -2 0.00 0"
  expect shifted(-0.0025, -0.0035) == "2 4 0.00 0"
  expect shifted(0.000501, 0.001499) == "-1 -1 0.00 0"
}

test "a turn is undone, and the shift is measured at the pivot" {
  // The plate is turned by a thousandth of a radian about the origin.
  pairs = [mark(0, 0), mark(1000, 0, -0.0005, 1), mark(0, 1000, -1, -0.0005)]
  expect summary(pairs) == "0 0 -0.06 0"
  expect summary(pairs, at(200, 100)) == "100 -200 -0.06 0"
}

// The fit of a plate that's turned about the origin, with marks a kilometer from it.
fn turned_by(degrees: F64) -> Fit {
  radians = degrees.to_radians()
  cosine = Millimeters.from_float(1e6 * radians.cos(), :half_even) else panic("it's in range")
  sine = Millimeters.from_float(1e6 * radians.sin(), :half_even) else panic("it's in range")
  pairs = [
    mark(0, 0),
    mark(1_000_000, 0, cosine - 1_000_000, sine),
    mark(0, 1_000_000, -sine, cosine - 1_000_000),
  ]
  fit_of(pairs)
}

test "a turn of any size goes to the nearest hundredth of a degree" {
  turn: Degrees = each(-179.99, -135, -90, -0.01, 0, 0.01, 33.33, 90, 179.99)
  fitted = turned_by(F64(turn) + each(-0.004_999_99, 0.0, 0.004_999_99))
  expect turn_back(fitted) == -turn
}

test "the check on a turn refuses every other one" {
  fitted = turned_by(30 + each(-0.004_999_99, 0.0, 0.004_999_99))
  for hundredths in -40_000..=40_000 {
    expect turns_back(Degrees.units(hundredths), fitted) == (hundredths == -3000)
  }
}

test "a plate that's upside down gets half a turn" {
  expect turn_back(turned_by(each(179.999, 180.0, 180.001))).abs() == 180
}

test "a size is undone by its reciprocal" {
  expect summary([mark(0, 0), mark(100, 0, 25), mark(0, 100, 0, 25)]) == "0 0 0.00 -200000"
}

test "half a micron per meter goes to the even one" {
  for (extra, expected) in [(500, 0), (501, 1), (1500, 2), (2500, 2), (-500, 0), (-1500, -2)] {
    // The layout's marks are a meter and some nanometers apart, and landed a meter apart.
    more = Millimeters.units(extra)
    pairs = [mark(0, 0), mark(1000 + more, 0, -more), mark(0, 1000 + more, 0, -more)]
    expect summary(pairs) == "0 0 0.00 {expected}"
  }
}

// A 200 mm plate with any small error comes back to within what the rounding leaves: 0.005 degrees
// is 12.4 µm at a corner, and the shift and the size add under 1 µm.
test "following the corrections brings the plate into register" (
  shift_x: i16,
  shift_y: i16,
  a: i16,
  b: i16,
) {
  pairs = [(0, 0), (200, 0), (200, 200), (0, 200)].map(
    ((x, y)) => mark(
      Millimeters(x),
      Millimeters(y),
      Millimeters.units(Int(shift_x) * 100 + Int(a) * x - Int(b) * y),
      Millimeters.units(Int(shift_y) * 100 + Int(b) * x + Int(a) * y),
    )
  )
  pivot = at(100, 100)
  correction = undo(fit_of(pairs), pivot)
  shift = geometry.Point { x: to_float(correction.shift_x), y: to_float(correction.shift_y) } * 1000
  turn = F64(correction.turn).to_radians()
  for pair in pairs {
    arm = (pair.scanned.point() + shift - pivot.point()) * (1 + to_float(correction.size) / 1e6)
    turned = geometry.Point {
      x: arm.x * turn.cos() - arm.y * turn.sin(),
      y: arm.x * turn.sin() + arm.y * turn.cos(),
    }

    expect (pivot.point() + turned - pair.reference.point()).length_squared().sqrt() < 13_400
  }
}

fn to_float(number: Integer) -> F64 { number.to_float() else panic("it's a small number") }

test "the shift and turn go by the printed angle, and don't resize" {
  zero = Integer.from_int(0)
  for hundredths in -100..=100 {
    turn = Degrees.units(hundredths)
    move = Correction { shift_x: zero, shift_y: zero, turn, size: zero }.shift_and_turn(at(3, 4))
    expect move.a.mul(move.a).add(move.b.mul(move.b)) == move.divisor.mul(move.divisor)
    expect move.a.sign() > 0 and move.b.sign() == hundredths.sign()
    expect (move.to_float(move.b) - F64(turn).to_radians().sin()).abs() < F64(1e-15).to_radians()
  }
}

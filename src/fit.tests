import ./samples { at, fit_of, mark }

fn distances(pairs: [Pair]) -> List<Int> {
  fitted = fit_of(pairs)
  pairs.map(pair => fitted.distance(pair).to_int() else panic("it's a small number"))
}

test "a plate that's only shifted, turned and resized is fitted exactly" {
  // A quarter turn, twice the size, and a shift of (5, 7).
  pairs = [
    Pair { label: "a", reference: at(0, 0), scanned: at(5, 7) },
    Pair { label: "b", reference: at(10, 0), scanned: at(5, 27) },
    Pair { label: "c", reference: at(0, 30), scanned: at(-55, 7) },
  ]
  fit = fit_of(pairs)
  expect fit.a.is_zero() and fit.b == fit.divisor.mul_int(2)
  expect fit.offset_x == fit.divisor.mul_int(5_000_000)
  expect fit.offset_y == fit.divisor.mul_int(7_000_000)
  expect distances(pairs) == [0, 0, 0]
}

test "one corner's error is shared with its neighbors" {
  pairs = [mark(0, 0, 0.4), mark(100, 0), mark(100, 100), mark(0, 100)]
  expect distances(pairs) == [200, 141, 0, 141]
}

test "a distance is rounded once, with ties to even" {
  corners = fit_of([mark(0, 0), mark(700, 0), mark(0, 500), mark(700, 500)])
  (pair, microns) = each(
    (mark(350, 250, 0.081, 0.009011), 81),   // 81.4997 µm
    (mark(350, 250, 0.0489, 0.0652), 82),    // 81.5 µm
    (mark(350, 250, 0.0303, -0.0404), 50),   // 50.5 µm
    (mark(350, 250, 0.0505, 0.000001), 51),  // 50.50000001 µm
  )
  expect corners.distance(pair).to_int() == microns
  expect corners.is_near(pair, microns) and not corners.is_near(pair, microns - 1)
  expect corners.is_near(pair, Int.max_value())
}

test "there's no fit to one position, or to a mirrored square" {
  expect least_squares([]) is none
  expect least_squares([mark(1, 1), mark(1, 1, 5)]) is none
  expect least_squares([mark(0, 0, 9), mark(9, 0, -9), mark(9, 9, -9), mark(0, 9, 9)]) is none
}

// At the least sum of squares, the residuals pull the plate in no direction: they don't shift it,
// turn it or stretch it.
test "the residuals balance" (offsets: List<(i8, i8, i8, i8)>) {
  var pairs: List<Pair> = [mark(-300, 0), mark(300, 0)]
  for (x, y, dx, dy) in offsets {
    pairs.push(
      mark(
        geometry.Millimeters(x),
        geometry.Millimeters(y),
        geometry.Millimeters.units(Int(dx) * 1000),
        geometry.Millimeters.units(Int(dy) * 1000),
      )
    )
  }

  transform = fit_of(pairs).transform()
  var pull = Point { x: 0, y: 0 }, turn = 0.0, stretch = 0.0
  for pair in pairs {
    residual = transform.residual(pair)
    arm = pair.reference.point() / 1e8
    pull += residual
    turn += arm.x * residual.y - arm.y * residual.x
    stretch += arm.x * residual.x + arm.y * residual.y
  }

  expect [pull.x, pull.y, turn, stretch].all(nanometers => nanometers.abs() < 0.001)
}

// The fit that takes the origin to `origin`, and the point 1 mm along x to `unit`.
fn fit_through(origin: Position, unit: Position) -> Fit {
  fit_of([
    Pair { label: "a", reference: at(0, 0), scanned: origin },
    Pair { label: "b", reference: at(1, 0), scanned: unit },
  ])
}

fn takes(fitted: Fit, from: Position, to: Position) -> Bool {
  fitted.place(from) == (fitted.divisor.mul_int(to.x.units), fitted.divisor.mul_int(to.y.units))
}

test "one fit can follow another, or be undone" {
  first = fit_through(at(5, 7), at(8, 11))
  second = fit_through(at(-1, 2), at(0, 0))
  expect takes(first, at(2, 1), at(7, 18)) and takes(second, at(7, 18), at(42, 6))
  expect takes(first.then(second), at(2, 1), at(42, 6))
  expect takes(first.inverse(), at(7, 18), at(2, 1))
  expect takes(first.then(second).then(second.inverse()), at(2, 1), at(7, 18))
}

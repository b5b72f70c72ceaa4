// What the press operator has to do to undo a fit, in the units that are printed.
import big { Integer }
import ./fit { Fit, exact, nanometers_per_micron }
import ./geometry { Position }
import ./rounding { is_nearest, is_nearest_root, nearest, nearest_root }

pub type Degrees = Decimal(2)

const microns_per_meter = 1_000_000

// The most that a press can be set by, in either direction.
const max_shift = 10_000  // in microns
const max_turn: Degrees = 1
const max_size = 10_000  // in microns per meter

// Half of the last printed digit, and a little more for the rounding of floats.
const max_leftover_slope = F64(0.005_000_000_01).to_radians().tan()

// The tangent of half the turn's angle is held as a fraction with this denominator.
const tangent_steps = 1 << 62

// The plate is shifted first, and then turned and resized about the pivot.
pub data Correction {
  shift_x: Integer,  // in microns
  shift_y: Integer,  // in microns
  turn: Degrees,     // from +x toward +y
  size: Integer,     // in microns per meter
}

// Whether the shift takes the pivot from where the fit puts it back to where it belongs.
pub spec fn shifts_back(correction: Correction, fitted: Fit, pivot: Position) -> Bool {
  s = exact(fitted)
  x = pivot.x.units
  y = pivot.y.units
  is_nearest(
    correction.shift_x.value(),
    x * s.divisor - (s.a * x - s.b * y + s.offset_x),
    1000 * s.divisor,
  )
    and is_nearest(
      correction.shift_y.value(),
      y * s.divisor - (s.b * x + s.a * y + s.offset_y),
      1000 * s.divisor,
    )
}

// Whether the size correction takes a meter to the length that the fit would make a meter again, to
// the nearest micron. The fit multiplies every length by sqrt(a² + b²) / divisor.
pub spec fn resizes_back(correction: Correction, fitted: Fit) -> Bool {
  s = exact(fitted)
  is_nearest_root(
    1_000_000 + correction.size.value(),
    (1_000_000 * s.divisor) * (1_000_000 * s.divisor),
    s.a * s.a + s.b * s.b,
  )
}

// Whether the turn leaves the plate within 0.005° of straight. The fit points the plate's x axis
// along (a, b), so this turns that direction and sees how far it ends up from +x.
pub fn turns_back(turn: Degrees, fitted: Fit) -> Bool {
  a = fitted.to_float(fitted.a)
  b = fitted.to_float(fitted.b)
  angle = F64(turn).to_radians()
  x = a * angle.cos() - b * angle.sin()
  y = a * angle.sin() + b * angle.cos()
  -180 <= turn <= 180 and x > 0 and y.abs() <= x * max_leftover_slope
}

// Whether each number that's printed is one that a press could be set by.
pub spec fn is_within_limits(correction: Correction) -> Bool {
  -10_000 <= correction.shift_x.value() <= 10_000
    and -10_000 <= correction.shift_y.value() <= 10_000
    and -100 <= correction.turn.units <= 100
    and -10_000 <= correction.size.value() <= 10_000
}

pub fn Correction.is_too_large(self) -> Bool {
  claim result == not is_within_limits(self)

  is_over(@shift_x, max_shift)
    or is_over(@shift_y, max_shift)
    or @turn.abs() > max_turn
    or @is_size_too_large()
}

pub fn Correction.is_size_too_large(self) -> Bool {
  claim result == not (-10_000 <= @size.value() <= 10_000)

  is_over(@size, max_size)
}

pub fn is_over(number: Integer, limit: Int) -> Bool {
  number.abs().compare(Integer.from_int(limit)) > 0
}

pub fn undo(fitted: Fit, pivot: Position) -> Correction {
  require not fitted.divisor.negative
  claim shifts_back(result, fitted, pivot)
  claim turns_back(result.turn, fitted)
  claim resizes_back(result, fitted)

  (landed_x, landed_y) = fitted.place(pivot)
  micron = fitted.divisor.mul_int(nanometers_per_micron)
  Correction {
    shift_x: nearest(fitted.divisor.mul_int(pivot.x.units).sub(landed_x), micron),
    shift_y: nearest(fitted.divisor.mul_int(pivot.y.units).sub(landed_y), micron),
    turn: turn_back(fitted),
    size: size_back(fitted),
  }
}

// Returns what the shift and then the turn do to a plate.
pub fn Correction.shift_and_turn(self, pivot: Position) -> Fit {
  // It doesn't resize, and the point that the shift takes to the pivot ends up there.
  claim fit.is_rigid(exact(result))
  spec x = pivot.x.units - 1000 * @shift_x.value()
  spec y = pivot.y.units - 1000 * @shift_y.value()
  claim fit.put_x(exact(result), x, y, 1) == pivot.x.units * result.divisor.value()
  claim fit.put_y(exact(result), x, y, 1) == pivot.y.units * result.divisor.value()

  to_pivot = shift_by(Integer.from_int(pivot.x.units), Integer.from_int(pivot.y.units))
  shift_by(@shift_x.mul_int(nanometers_per_micron), @shift_y.mul_int(nanometers_per_micron))
    .then(to_pivot.inverse())
    .then(turn_by(@turn))
    .then(to_pivot)
}

// No fraction is the sine of a press's turn, unless that's 0. So this rounds the tangent of half
// the angle, and builds a turn about the origin from that, which doesn't resize at all. Within a
// press's limits, its angle is right to 0.000000000000001°.
fn turn_by(turn: Degrees) -> Fit {
  claim fit.is_rigid(exact(result))
    and result.offset_x.value() == 0
    and result.offset_y.value() == 0

  run = Integer.from_int(tangent_steps)
  rise = Integer.from_float((F64(turn).to_radians() / 2).tan() * F64(tangent_steps))
    else panic("the tangent of a float is finite")
  Fit {
    a: run.mul(run).sub(rise.mul(rise)),
    b: run.mul(rise).mul_int(2),
    offset_x: Integer.from_int(0),
    offset_y: Integer.from_int(0),
    divisor: run.mul(run).add(rise.mul(rise)),
  }
}

// The lengths are in nanometers.
fn shift_by(x: Integer, y: Integer) -> Fit {
  claim exact(result)
    == fit.Similarity { a: 1, b: 0, offset_x: x.value(), offset_y: y.value(), divisor: 1 }

  one = Integer.from_int(1)
  Fit { a: one, b: Integer.from_int(0), offset_x: x, offset_y: y, divisor: one }
}

// A float will do here, since the angle of an exact fit is never halfway between two hundredths of
// a degree: its slope is a fraction, and no such angle's is.
// No proof can follow an arctangent, so the answer is checked.
fn turn_back(fitted: Fit) -> Degrees {
  turn = Degrees.from_float(fitted.transform().turn_back().to_degrees(), :half_even)
    else panic("an angle is within half a turn")
  if not turns_back(turn, fitted) { panic("the inverse of a fit undoes its turn") }
  turn
}

// A meter of the plate has to become divisor / sqrt(a² + b²) meters.
fn size_back(fitted: Fit) -> Integer {
  meter = fitted.divisor.mul_int(microns_per_meter)
  length = nearest_root(meter.mul(meter), fitted.a.mul(fitted.a).add(fitted.b.mul(fitted.b)))
  length.sub_int(microns_per_meter)
}

// What the press operator has to do to undo a fit, in the units that are printed.
import big { Integer }
import ./fit { Fit, exact, nanometers_per_micron }
import ./geometry { Position }
import ./rounding { is_nearest, is_nearest_root, nearest, nearest_root }

pub type Degrees = Decimal(2)

const microns_per_meter = 1_000_000

// The plate is shifted first, and then turned and resized about the pivot.
pub data Correction {
  shift_x: Integer,  // in microns
  shift_y: Integer,  // in microns
  turn: Degrees,     // from +x toward +y
  size: Integer,     // in microns per meter
}

// Whether the shift takes the pivot from where the fit puts it back to where it belongs.
pub spec fn shifts_back(correction: Correction, fitted: Fit, pivot: Position) -> Bool {
  s = exact(fitted)
  x = pivot.x.units
  y = pivot.y.units
  is_nearest(
    correction.shift_x.value(),
    x * s.divisor - (s.a * x - s.b * y + s.offset_x),
    1000 * s.divisor,
  )
    and is_nearest(
      correction.shift_y.value(),
      y * s.divisor - (s.b * x + s.a * y + s.offset_y),
      1000 * s.divisor,
    )
}

// Whether the size correction takes a meter to the length that the fit would make a meter again, to
// the nearest micron. The fit multiplies every length by sqrt(a² + b²) / divisor.
pub spec fn resizes_back(correction: Correction, fitted: Fit) -> Bool {
  s = exact(fitted)
  is_nearest_root(
    1_000_000 + correction.size.value(),
    (1_000_000 * s.divisor) * (1_000_000 * s.divisor),
    s.a * s.a + s.b * s.b,
  )
}

pub fn undo(fitted: Fit, pivot: Position) -> Correction {
  require not fitted.divisor.negative
  claim shifts_back(result, fitted, pivot)
  claim resizes_back(result, fitted)

  (landed_x, landed_y) = fitted.place(pivot)
  micron = fitted.divisor.mul_int(nanometers_per_micron)
  Correction {
    shift_x: nearest(fitted.divisor.mul_int(pivot.x.units).sub(landed_x), micron),
    shift_y: nearest(fitted.divisor.mul_int(pivot.y.units).sub(landed_y), micron),
    turn: turn_back(fitted),
    size: size_back(fitted),
  }
}

// A float will do here, since the angle of an exact fit is never halfway between two hundredths of
// a degree: its slope is a fraction, and no such angle's is.
fn turn_back(fitted: Fit) -> Degrees {
  Degrees.from_float(fitted.transform().turn_back().to_degrees(), :half_even)
    else panic("an angle is within half a turn")
}

// A meter of the plate has to become divisor / sqrt(a² + b²) meters.
fn size_back(fitted: Fit) -> Integer {
  meter = fitted.divisor.mul_int(microns_per_meter)
  length = nearest_root(meter.mul(meter), fitted.a.mul(fitted.a).add(fitted.b.mul(fitted.b)))
  length.sub_int(microns_per_meter)
}

// The least-squares similarity fit. It's worked out in exact fractions, so that a result that's
// halfway between two microns is seen to be a tie.
part proofs/fit_is_best, proofs/fit_moves_with_scan, proofs/fits_chain_and_invert

import big { Integer }
import vectors { vec2 }
import extra/space { Mat3 }
import ./geometry { Point, Position }
import ./marks { Pair, meets_three_mark_rule }
import ./rounding { is_nearest_root, root_rounds_to_at_most }

pub const nanometers_per_micron = 1000

// A shift, a turn and a change of size. In nanometers, it takes the reference position (x, y) to
// (a * x - b * y + offset_x, b * x + a * y + offset_y) / divisor.
pub data Fit { a: Integer, b: Integer, offset_x: Integer, offset_y: Integer, divisor: Integer }

pub proof fn same_fit(a: Fit, b: Fit) {
  require exact(a) == exact(b)
  claim a == b

  a.a.equals_by_value(b.a)
  a.b.equals_by_value(b.b)
  a.offset_x.equals_by_value(b.offset_x)
  a.offset_y.equals_by_value(b.offset_y)
  a.divisor.equals_by_value(b.divisor)
}

// Totals over the pairs, in nanometers. The products are of a reference position with itself
// (`squares`) and with its scanned position (`dots` and `crosses`).
data Sums {
  reference_x: i128 = 0,
  reference_y: i128 = 0,
  scanned_x: i128 = 0,
  scanned_y: i128 = 0,
  squares: i128 = 0,
  dots: i128 = 0,
  crosses: i128 = 0,
}

fn add_up(pairs: [Pair]) -> Sums {
  claim are_sums_of(result, pairs)

  var sums = Sums {}
  for pair in pairs {
    x = i128(pair.reference.x.units)
    y = i128(pair.reference.y.units)
    sums.reference_x += x
    sums.reference_y += y
    sums.scanned_x += pair.scanned.x.units
    sums.scanned_y += pair.scanned.y.units
    sums.squares += x * x + y * y
    sums.dots += x * pair.scanned.x.units + y * pair.scanned.y.units
    sums.crosses += x * pair.scanned.y.units - y * pair.scanned.x.units
  }

  sums
}

// Returns the fit that takes the reference positions closest to the scanned ones. Returns none if
// there's no single best one, or if it shrinks the plate to a point, which nothing can undo.
pub fn least_squares(pairs: [Pair]) -> Fit? {
  claim if result is some(fit) {
    is_balanced(exact(fit), pairs) and exact(fit) == best_fit(pairs)
  }

  claim (result is not none) == has_fit(pairs)

  sums = add_up(pairs)
  count = Integer.from_int(pairs.size)
  x = Integer.from_i128(sums.reference_x)
  y = Integer.from_i128(sums.reference_y)
  scanned_x = Integer.from_i128(sums.scanned_x)
  scanned_y = Integer.from_i128(sums.scanned_y)

  // These are the three sums of products, measured from the centroids, times the count.
  spread = count.mul(Integer.from_i128(sums.squares)).sub(x.mul(x)).sub(y.mul(y))
  a = count.mul(Integer.from_i128(sums.dots)).sub(x.mul(scanned_x)).sub(y.mul(scanned_y))
  b = count.mul(Integer.from_i128(sums.crosses)).sub(x.mul(scanned_y)).add(y.mul(scanned_x))
  prove spread.value() == spread_of(pairs)
  prove a.value() == along(pairs)
  prove b.value() == across(pairs)
  if spread.sign() <= 0 or (a.is_zero() and b.is_zero()) { return none }

  // The offset takes the reference centroid to the scanned one.
  fit = Fit {
    a: count.mul(a),
    b: count.mul(b),
    offset_x: spread.mul(scanned_x).sub(a.mul(x)).add(b.mul(y)),
    offset_y: spread.mul(scanned_y).sub(b.mul(x)).sub(a.mul(y)),
    divisor: count.mul(spread),
  }

  prove spread.value() > 0 and pairs.size > 0
  prove fit.divisor.value() == pairs.size * spread.value()
  prove fit.divisor.value() > 0
  proof closed_form_balances(exact(fit), pairs)
  fit
}

// A distance in whole microns, such as the tolerance or the register limit.
pub type Microns = Int where it >= 0, "can't be negative"

// Whether the mark's true distance from `s` is `microns`, to the nearest micron, with ties to even.
pub spec fn is_distance(microns: Int, s: Similarity, pair: Pair) -> Bool {
  is_nearest_root(microns, squared_miss(s, pair), 1_000_000 * s.divisor * s.divisor)
}

// Whether that number of microns is at most the tolerance.
pub spec fn is_within(tolerance: Int, s: Similarity, pair: Pair) -> Bool {
  root_rounds_to_at_most(tolerance, squared_miss(s, pair), 1_000_000 * s.divisor * s.divisor)
}

// A mark is judged by the number that's printed for it.
pub proof fn judged_as_printed(microns: Int, tolerance: Int, s: Similarity, pair: Pair) {
  require s.divisor > 0, is_distance(microns, s, pair)
  claim is_within(tolerance, s, pair) == (microns <= tolerance)
}

// Returns how far the mark landed from where the fit puts it, in whole microns.
pub fn Fit.distance(self, pair: Pair) -> Integer {
  claim is_distance(result.value(), exact(self), pair)

  rounding.nearest_root(@squared_residual(pair), @squared_micron())
}

pub fn Fit.is_near(self, pair: Pair, tolerance: Microns) -> Bool {
  claim result == is_within(tolerance, exact(self), pair)

  rounding.is_root_at_most(tolerance, @squared_residual(pair), @squared_micron())
}

// Returns the sum of the marks' squared residuals.
pub fn Fit.total_error(self, pairs: [Pair]) -> Integer {
  claim result.value() == squared_error(exact(self), pairs)

  var total = Integer.from_int(0)
  for pair in pairs { total = total.add(@squared_residual(pair)) }
  total
}

// This and `squared_micron` are in square nanometers, times the square of the divisor.
fn Fit.squared_residual(self, pair: Pair) -> Integer {
  claim result.value() == squared_miss(exact(self), pair)

  (fitted_x, fitted_y) = @place(pair.reference)
  x = fitted_x.sub(@divisor.mul_int(pair.scanned.x.units))
  y = fitted_y.sub(@divisor.mul_int(pair.scanned.y.units))
  x.mul(x).add(y.mul(y))
}

fn Fit.squared_micron(self) -> Integer {
  micron = @divisor.mul_int(nanometers_per_micron)
  micron.mul(micron)
}

// Returns where the fit puts a reference position, in nanometers, times the divisor.
pub fn Fit.place(self, position: Position) -> (Integer, Integer) {
  x = position.x.units
  y = position.y.units
  (@a.mul_int(x).sub(@b.mul_int(y)).add(@offset_x), @b.mul_int(x).add(@a.mul_int(y)).add(@offset_y))
}

// Returns the fit that does what this one does, and then what `next` does.
pub fn Fit.then(self, next: Fit) -> Fit {
  claim exact(result) == chained(exact(self), exact(next))
  claim every position: Position { add_up_to(exact(result), exact(self), exact(next), position) }

  Fit {
    a: next.a.mul(@a).sub(next.b.mul(@b)),
    b: next.b.mul(@a).add(next.a.mul(@b)),
    offset_x: next.a.mul(@offset_x).sub(next.b.mul(@offset_y)).add(next.offset_x.mul(@divisor)),
    offset_y: next.b.mul(@offset_x).add(next.a.mul(@offset_y)).add(next.offset_y.mul(@divisor)),
    divisor: next.divisor.mul(@divisor),
  }
}

// Returns the fit that takes each position back to where this one found it.
pub fn Fit.inverse(self) -> Fit {
  claim exact(result) == inverted(exact(self))

  Fit {
    a: @a.mul(@divisor),
    b: @b.mul(@divisor).neg(),
    offset_x: @a.mul(@offset_x).add(@b.mul(@offset_y)).neg(),
    offset_y: @b.mul(@offset_x).sub(@a.mul(@offset_y)),
    divisor: @a.mul(@a).add(@b.mul(@b)),
  }
}

// A fit in floating point, for the turn and for quick estimates.
pub type Transform { matrix: Mat3<F64> }

pub fn Fit.transform(self) -> Transform {
  turn = vec2(@to_float(@a), @to_float(@b))
  scale = turn.length()
  offset = vec2(@to_float(@offset_x), @to_float(@offset_y))
  Transform { matrix: Mat3.affine_2d(vec2(scale, scale), turn / scale, offset) }
}

pub fn Fit.to_float(self, numerator: Integer) -> F64 {
  numerator.divide_to_float(@divisor) else panic("a fit of coordinates is within a float's range")
}

// Returns how far the mark landed from where the fit puts it, in nanometers.
pub fn Transform.residual(self, pair: Pair) -> Point {
  reference = pair.reference.point()
  fitted = @matrix.project(vec2(reference.x, reference.y))
    else panic("a similarity sends no point to infinity")
  pair.scanned.point() - Point { x: fitted.x, y: fitted.y }
}

// Estimates `Fit.distance`. It can be a micron out for a mark that's within a nanometer of a tie.
pub fn Transform.rough_distance(self, pair: Pair) -> F64 {
  (@residual(pair).length_squared().sqrt().round() / 1000).round_half_even()
}

// Returns the angle that turns the plate back, in radians from +x toward +y.
pub fn Transform.turn_back(self) -> F64 {
  inverse = @matrix.inverse() else panic("a fit never shrinks the plate to a point")
  space.angle_of(inverse.x.xy())
}

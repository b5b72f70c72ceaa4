// Rounds exact fractions and their square roots to whole numbers, with ties going to even.
import big { Integer }

// Whether `whole` is the whole number nearest to numerator / denominator, and even if that's a tie.
pub spec fn is_nearest(whole: Int, numerator: Int, denominator: Int) -> Bool {
  twice_error = 2 * (whole * denominator - numerator)
  -denominator < twice_error < denominator
    or ((twice_error == denominator or twice_error == -denominator) and whole % 2 == 0)
}

pub fn nearest(numerator: Integer, denominator: Integer) -> Integer {
  claim if denominator.value() >= 0 {
    is_nearest(result.value(), numerator.value(), denominator.value())
  }

  numerator.div_rounded(denominator, :half_even) else panic("the denominator isn't 0")
}

// Whether the square root of numerator / denominator rounds to `whole` or less. That's when it's
// under whole + 1/2, or is just that and `whole` is even.
pub spec fn root_rounds_to_at_most(whole: Int, numerator: Int, denominator: Int) -> Bool {
  halfway = (2 * whole + 1) * (2 * whole + 1) * denominator
  whole >= 0 and (4 * numerator < halfway or (4 * numerator == halfway and whole % 2 == 0))
}

pub spec fn is_nearest_root(whole: Int, numerator: Int, denominator: Int) -> Bool {
  root_rounds_to_at_most(whole, numerator, denominator)
    and not root_rounds_to_at_most(whole - 1, numerator, denominator)
}

pub proof fn one_root_is_nearest(whole: Int, other: Int, numerator: Int, denominator: Int) {
  require denominator > 0,
    is_nearest_root(whole, numerator, denominator),
    is_nearest_root(other, numerator, denominator)
  claim whole == other
}

// The same as comparing `nearest_root` with `limit`, but much quicker.
pub fn is_root_at_most(limit: Int, numerator: Integer, denominator: Integer) -> Bool {
  require limit >= 0
  claim result == root_rounds_to_at_most(limit, numerator.value(), denominator.value())

  halves = Integer.from_i128(2 * i128(limit) + 1)
  side = numerator.mul_int(4).compare(halves.mul(halves).mul(denominator))
  side < 0 or (side == 0 and limit % 2 == 0)
}

// Returns the whole number nearest to the square root of a fraction.
pub fn nearest_root(numerator: Integer, denominator: Integer) -> Integer {
  claim is_nearest_root(result.value(), numerator.value(), denominator.value())

  below = floor_root(numerator, denominator)
  halves = below.mul_int(2).add_int(1)
  side = numerator.mul_int(4).compare(halves.mul(halves).mul(denominator))
  if side == 0 { return nearest(halves, Integer.from_int(2)) }
  if side < 0 { below } else { below.add_int(1) }
}

// The library's square root isn't proved, so this checks it.
fn floor_root(numerator: Integer, denominator: Integer) -> Integer {
  claim result.value() >= 0 and denominator.value() > 0
  claim result.value() * result.value() * denominator.value() <= numerator.value()
  claim numerator.value() < (result.value() + 1) * (result.value() + 1) * denominator.value()

  division = numerator.div_rem_floor(denominator) else panic("the denominator isn't 0")
  root = division.quotient.magnitude.sqrt().to_integer()
  next = root.add_int(1)
  if root.mul(root).mul(denominator).compare(numerator) > 0
      or next.mul(next).mul(denominator).compare(numerator) <= 0 {
    panic("the square root of a positive fraction is between two whole numbers")
  }

  root
}

// The proof that `least_squares` finds the best fit.
part of fit

// Any shift, turn and change of size whose numbers are fractions, laid out as in a Fit.
pub spec data Similarity { a: Int, b: Int, offset_x: Int, offset_y: Int, divisor: Int }

pub spec fn exact(fit: Fit) -> Similarity {
  Similarity {
    a: fit.a.value(),
    b: fit.b.value(),
    offset_x: fit.offset_x.value(),
    offset_y: fit.offset_y.value(),
    divisor: fit.divisor.value(),
  }
}

// How far `s` puts a mark from where it landed, in nanometers, times the divisor.
pub spec fn miss_x(s: Similarity, pair: Pair) -> Int {
  s.a * pair.reference.x.units
    - s.b * pair.reference.y.units
    + s.offset_x
    - s.divisor * pair.scanned.x.units
}

pub spec fn miss_y(s: Similarity, pair: Pair) -> Int {
  s.b * pair.reference.x.units
    + s.a * pair.reference.y.units
    + s.offset_y
    - s.divisor * pair.scanned.y.units
}

spec fn stretch(s: Similarity, pair: Pair) -> Int {
  pair.reference.x.units * miss_x(s, pair) + pair.reference.y.units * miss_y(s, pair)
}

spec fn twist(s: Similarity, pair: Pair) -> Int {
  pair.reference.x.units * miss_y(s, pair) - pair.reference.y.units * miss_x(s, pair)
}

// The normal equations: taken together, the misses don't shift, stretch or twist the plate.
pub spec fn is_balanced(s: Similarity, pairs: [Pair]) -> Bool {
  s.divisor > 0
    and pairs.sum(pair => miss_x(s, pair)) == 0
    and pairs.sum(pair => miss_y(s, pair)) == 0
    and pairs.sum(pair => stretch(s, pair)) == 0
    and pairs.sum(pair => twist(s, pair)) == 0
}

spec fn are_sums_of(sums: Sums, pairs: [Pair]) -> Bool {
  sums.reference_x == pairs.sum(p => p.reference.x.units)
    and sums.reference_y == pairs.sum(p => p.reference.y.units)
    and sums.scanned_x == pairs.sum(p => p.scanned.x.units)
    and sums.scanned_y == pairs.sum(p => p.scanned.y.units)
    and sums.squares == pairs.sum(p => square(p))
    and sums.dots == pairs.sum(p => dot(p))
    and sums.crosses == pairs.sum(p => cross(p))
}

spec fn square(p: Pair) -> Int {
  p.reference.x.units * p.reference.x.units + p.reference.y.units * p.reference.y.units
}

spec fn dot(p: Pair) -> Int {
  p.reference.x.units * p.scanned.x.units + p.reference.y.units * p.scanned.y.units
}

spec fn cross(p: Pair) -> Int {
  p.reference.x.units * p.scanned.y.units - p.reference.y.units * p.scanned.x.units
}

// The three sums of products, measured from the centroids, times the count.
spec fn spread_of(pairs: [Pair]) -> Int {
  x = pairs.sum(p => p.reference.x.units)
  y = pairs.sum(p => p.reference.y.units)
  pairs.size * pairs.sum(p => square(p)) - x * x - y * y
}

spec fn along(pairs: [Pair]) -> Int {
  pairs.size * pairs.sum(p => dot(p))
    - pairs.sum(p => p.reference.x.units) * pairs.sum(p => p.scanned.x.units)
    - pairs.sum(p => p.reference.y.units) * pairs.sum(p => p.scanned.y.units)
}

spec fn across(pairs: [Pair]) -> Int {
  pairs.size * pairs.sum(p => cross(p))
    - pairs.sum(p => p.reference.x.units) * pairs.sum(p => p.scanned.y.units)
    + pairs.sum(p => p.reference.y.units) * pairs.sum(p => p.scanned.x.units)
}

// Names the fit of any set of marks, so that a claim can compare sets that the code never fitted.
pub spec fn best_fit(pairs: [Pair]) -> Similarity {
  opaque
  x = pairs.sum(p => p.reference.x.units)
  y = pairs.sum(p => p.reference.y.units)
  spread = spread_of(pairs)
  a = along(pairs)
  b = across(pairs)
  Similarity {
    a: pairs.size * a,
    b: pairs.size * b,
    offset_x: spread * pairs.sum(p => p.scanned.x.units) - a * x + b * y,
    offset_y: spread * pairs.sum(p => p.scanned.y.units) - b * x - a * y,
    divisor: pairs.size * spread,
  }
}

pub spec fn has_fit(pairs: [Pair]) -> Bool {
  opaque
  spread_of(pairs) > 0 and (along(pairs) != 0 or across(pairs) != 0)
}

pub spec fn have_same_sums(pairs: [Pair], others: [Pair]) -> Bool {
  pairs.size == others.size
    and pairs.sum(p => p.reference.x.units) == others.sum(p => p.reference.x.units)
    and pairs.sum(p => p.reference.y.units) == others.sum(p => p.reference.y.units)
    and pairs.sum(p => p.scanned.x.units) == others.sum(p => p.scanned.x.units)
    and pairs.sum(p => p.scanned.y.units) == others.sum(p => p.scanned.y.units)
    and pairs.sum(p => square(p)) == others.sum(p => square(p))
    and pairs.sum(p => dot(p)) == others.sum(p => dot(p))
    and pairs.sum(p => cross(p)) == others.sum(p => cross(p))
}

pub proof fn same_sums_same_fit(pairs: [Pair], others: [Pair]) {
  require have_same_sums(pairs, others)
  claim best_fit(pairs) == best_fit(others) and has_fit(pairs) == has_fit(others)
}

// Whether the marks are fitted best by shrinking the plate to a point.
pub spec fn shrinks_to_point(pairs: [Pair]) -> Bool {
  opaque
  s = best_fit(pairs)
  is_balanced(s, pairs) and s.a == 0 and s.b == 0
}

// Nothing else keeps marks that meet the three-mark rule from having a fit.
pub proof fn three_marks_have_fit(pairs: [Pair]) {
  require meets_three_mark_rule(pairs)
  claim has_fit(pairs) != shrinks_to_point(pairs)

  spec x = pairs.sum(p => p.reference.x.units)
  spec y = pairs.sum(p => p.reference.y.units)

  // Two of the marks are apart, so they can't both be at the centroid.
  geometry.triangle_has_two_corners(pairs.map(pair => pair.reference))
  other = pairs.first_where(pair => pair.reference != pairs[0].reference)
  prove other is not none
  if other is some(apart) { one_is_off_center(pairs[0], apart, pairs.size, x, y) }

  prove pairs.sum(p => off_center(p, pairs.size, x, y)) > 0
  scatter_from_sums(pairs, pairs.size, x, y)
  closed_form_balances(best_fit(pairs), pairs)
}

// The squared distance of a reference position from (x, y) / count, times the square of the count.
spec fn off_center(p: Pair, count: Int, x: Int, y: Int) -> Int {
  claim result >= 0
  claim if result == 0 {
    count * p.reference.x.units == x and count * p.reference.y.units == y
  }

  dx = count * p.reference.x.units - x
  dy = count * p.reference.y.units - y
  dx * dx + dy * dy
}

proof fn one_is_off_center(p: Pair, q: Pair, count: Int, x: Int, y: Int) {
  require count > 0, p.reference != q.reference
  claim off_center(p, count, x, y) > 0 or off_center(q, count, x, y) > 0
}

proof fn scatter_from_sums(pairs: [Pair], count: Int, x: Int, y: Int) {
  claim pairs.sum(p => off_center(p, count, x, y))
    == count * count * pairs.sum(p => square(p))
      - 2 * count * x * pairs.sum(p => p.reference.x.units)
      - 2 * count * y * pairs.sum(p => p.reference.y.units)
      + pairs.size * (x * x + y * y)

  if pairs.size > 0 { scatter_from_sums(pairs[..pairs.size - 1], count, x, y) }
}

// Writes each of the normal equations in terms of the totals that the code keeps.
proof fn pulls_from_sums(s: Similarity, pairs: [Pair]) {
  spec x = pairs.sum(p => p.reference.x.units)
  spec y = pairs.sum(p => p.reference.y.units)
  spec squares = pairs.sum(p => square(p))
  claim pairs.sum(pair => miss_x(s, pair))
    == s.a * x - s.b * y + s.offset_x * pairs.size - s.divisor * pairs.sum(p => p.scanned.x.units)
  claim pairs.sum(pair => miss_y(s, pair))
    == s.b * x + s.a * y + s.offset_y * pairs.size - s.divisor * pairs.sum(p => p.scanned.y.units)
  claim pairs.sum(pair => stretch(s, pair))
    == s.a * squares + s.offset_x * x + s.offset_y * y - s.divisor * pairs.sum(p => dot(p))
  claim pairs.sum(pair => twist(s, pair))
    == s.b * squares + s.offset_y * x - s.offset_x * y - s.divisor * pairs.sum(p => cross(p))

  if pairs.size > 0 { pulls_from_sums(s, pairs[..pairs.size - 1]) }
}

// The formulas in `best_fit` solve the normal equations.
proof fn closed_form_balances(s: Similarity, pairs: [Pair]) {
  require s == best_fit(pairs), s.divisor > 0
  claim is_balanced(s, pairs)

  pulls_from_sums(s, pairs)
}

pub spec fn squared_miss(s: Similarity, pair: Pair) -> Int {
  miss_x(s, pair) * miss_x(s, pair) + miss_y(s, pair) * miss_y(s, pair)
}

// The sum of the squared distances from the marks to `s`, times the square of the divisor.
pub spec fn squared_error(s: Similarity, pairs: [Pair]) -> Int {
  pairs.sum(pair => squared_miss(s, pair))
}

// No similarity has a smaller sum of squared distances than a balanced one.
pub proof fn balanced_is_best(s: Similarity, other: Similarity, pairs: [Pair]) {
  require is_balanced(s, pairs)
  claim squared_error(s, pairs) * other.divisor * other.divisor
    <= squared_error(other, pairs) * s.divisor * s.divisor

  error_is_convex(s, other, pairs)
}

proof fn error_is_convex(s: Similarity, other: Similarity, pairs: [Pair]) {
  claim squared_error(other, pairs) * s.divisor * s.divisor
      - squared_error(s, pairs) * other.divisor * other.divisor
    >= slope(
      s,
      other,
      pairs.sum(pair => miss_x(s, pair)),
      pairs.sum(pair => miss_y(s, pair)),
      pairs.sum(pair => stretch(s, pair)),
      pairs.sum(pair => twist(s, pair)),
    )

  if pairs.last() is some(last) {
    error_is_convex(s, other, pairs[..pairs.size - 1])
    miss_is_convex(s, other, last)
  }
}

// How fast the error changes on the way from `s` to `other`, given the four pulls on `s`.
spec fn slope(
  s: Similarity,
  other: Similarity,
  x: Int,
  y: Int,
  stretched: Int,
  twisted: Int,
) -> Int {
  2 * other.divisor * (
    (other.offset_x * s.divisor - s.offset_x * other.divisor) * x
      + (other.offset_y * s.divisor - s.offset_y * other.divisor) * y
      + (other.a * s.divisor - s.a * other.divisor) * stretched
      + (other.b * s.divisor - s.b * other.divisor) * twisted
  )
}

proof fn miss_is_convex(s: Similarity, other: Similarity, pair: Pair) {
  claim squared_miss(other, pair) * s.divisor * s.divisor
      - squared_miss(s, pair) * other.divisor * other.divisor
    >= slope(s, other, miss_x(s, pair), miss_y(s, pair), stretch(s, pair), twist(s, pair))

  spec dx = miss_x(other, pair) * s.divisor - miss_x(s, pair) * other.divisor
  spec dy = miss_y(other, pair) * s.divisor - miss_y(s, pair) * other.divisor

  // The two sides of the claim differ by a sum of squares.
  prove squared_miss(other, pair) * s.divisor * s.divisor
      - squared_miss(s, pair) * other.divisor * other.divisor
    == slope(s, other, miss_x(s, pair), miss_y(s, pair), stretch(s, pair), twist(s, pair))
      + dx * dx
      + dy * dy
  square_is_not_negative(dx)
  square_is_not_negative(dy)
}

proof fn square_is_not_negative(n: Int) { claim n * n >= 0 }

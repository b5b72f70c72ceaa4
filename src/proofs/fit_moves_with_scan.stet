// The proof that a fit moves with the scan, and that its distances stay the same.
part of fit

// Whether `moved` is the same mark, after `motion` has been applied to the scan with no rounding.
spec fn is_moved(pair: Pair, moved: Pair, motion: Similarity) -> Bool {
  (x, y) = (pair.scanned.x.units, pair.scanned.y.units)
  moved.label == pair.label
    and moved.reference == pair.reference
    and motion.divisor * moved.scanned.x.units == put_x(motion, x, y, 1)
    and motion.divisor * moved.scanned.y.units == put_y(motion, x, y, 1)
}

pub spec fn are_moved(pairs: [Pair], moved: [Pair], motion: Similarity) -> Bool {
  is_rigid(motion)
    and moved.size == pairs.size
    and every i in 0..pairs.size { is_moved(pairs[i], moved[i], motion) }
}

// Whether `t` is `s` and then the motion, over the divisor of `s`.
pub spec fn is_moved_fit(s: Similarity, t: Similarity, motion: Similarity) -> Bool {
  t.divisor == s.divisor
    and is_turned(direction(s), direction(t), motion)
    and motion.divisor * t.offset_x == put_x(motion, s.offset_x, s.offset_y, s.divisor)
    and motion.divisor * t.offset_y == put_y(motion, s.offset_x, s.offset_y, s.divisor)
}

spec data Arrow { x: Int, y: Int }

spec fn direction(s: Similarity) -> Arrow { Arrow { x: s.a, y: s.b } }

spec fn is_turned(v: Arrow, turned: Arrow, motion: Similarity) -> Bool {
  motion.divisor * turned.x == put_x(motion, v.x, v.y, 0)
    and motion.divisor * turned.y == put_y(motion, v.x, v.y, 0)
}

spec fn inner(v: Arrow, w: Arrow) -> Int { v.x * w.x + v.y * w.y }
spec fn outer(v: Arrow, w: Arrow) -> Int { v.x * w.y - v.y * w.x }

proof fn turn_keeps_products(
  v: Arrow,
  turned_v: Arrow,
  w: Arrow,
  turned_w: Arrow,
  motion: Similarity,
) {
  require is_rigid(motion), is_turned(v, turned_v, motion), is_turned(w, turned_w, motion)
  claim inner(turned_v, turned_w) == inner(v, w) and outer(turned_v, turned_w) == outer(v, w)

  spec scale = motion.divisor * motion.divisor

  // The turn multiplies each product by a² + b².
  prove scale * inner(turned_v, turned_w)
    == (motion.a * motion.a + motion.b * motion.b) * inner(v, w)
  prove scale * outer(turned_v, turned_w)
    == (motion.a * motion.a + motion.b * motion.b) * outer(v, w)

  // A rigid motion has the same factor on both sides, so it cancels.
  cancel(scale, inner(turned_v, turned_w), inner(v, w))
}

proof fn cancel(factor: Int, a: Int, b: Int) {
  require factor > 0, factor * a == factor * b
  claim a == b
}

pub proof fn motion_reverses(pairs: [Pair], moved: [Pair], motion: Similarity) {
  require is_rigid(motion)
  claim are_moved(pairs, moved, motion) == are_moved(moved, pairs, inverted(motion))

  if pairs.size == moved.size {
    prove every i in 0..pairs.size {
      is_moved(pairs[i], moved[i], motion) == is_moved(moved[i], pairs[i], inverted(motion))
    } by {
      mark_moves_back(pairs[i], moved[i], motion)
    }
  }
}

proof fn mark_moves_back(pair: Pair, moved: Pair, motion: Similarity) {
  require is_rigid(motion)
  claim is_moved(pair, moved, motion) == is_moved(moved, pair, inverted(motion))

  back = inverted(motion)
  (x, y) = (pair.scanned.x.units, pair.scanned.y.units)
  (to_x, to_y) = (moved.scanned.x.units, moved.scanned.y.units)
  spec out_x = motion.divisor * to_x - put_x(motion, x, y, 1)
  spec out_y = motion.divisor * to_y - put_y(motion, x, y, 1)
  spec back_x = put_x(back, to_x, to_y, 1) - back.divisor * x
  spec back_y = put_y(back, to_x, to_y, 1) - back.divisor * y
  prove back_x == motion.a * out_x + motion.b * out_y
    and back_y == motion.a * out_y - motion.b * out_x
  prove back.divisor * out_x == motion.a * back_x - motion.b * back_y
    and back.divisor * out_y == motion.b * back_x + motion.a * back_y
}

pub proof fn motion_has_one_result(
  pairs: [Pair],
  moved: [Pair],
  other: [Pair],
  motion: Similarity,
) {
  require are_moved(pairs, moved, motion), are_moved(pairs, other, motion)
  claim moved == other
}

proof fn sums_move(pairs: [Pair], moved: [Pair], motion: Similarity) {
  require are_moved(pairs, moved, motion)

  spec x = pairs.sum(p => p.reference.x.units)
  spec y = pairs.sum(p => p.reference.y.units)
  spec scanned_x = pairs.sum(p => p.scanned.x.units)
  spec scanned_y = pairs.sum(p => p.scanned.y.units)
  spec dots = pairs.sum(p => dot(p))
  spec crosses = pairs.sum(p => cross(p))
  claim moved.sum(p => p.reference.x.units) == x and moved.sum(p => p.reference.y.units) == y
  claim moved.sum(p => square(p)) == pairs.sum(p => square(p))
  claim motion.divisor * moved.sum(p => p.scanned.x.units)
    == put_x(motion, scanned_x, scanned_y, pairs.size)
  claim motion.divisor * moved.sum(p => p.scanned.y.units)
    == put_y(motion, scanned_x, scanned_y, pairs.size)
  claim motion.divisor * moved.sum(p => dot(p))
    == put_x(motion, dots, crosses, x) + motion.offset_y * y
  claim motion.divisor * moved.sum(p => cross(p))
    == put_y(motion, dots, crosses, x) - motion.offset_x * y

  if pairs.size > 0 {
    prove is_moved(pairs[pairs.size - 1], moved[pairs.size - 1], motion)
    sums_move(pairs[..pairs.size - 1], moved[..pairs.size - 1], motion)
  }
}

pub proof fn fit_moves(pairs: [Pair], moved: [Pair], motion: Similarity) {
  require are_moved(pairs, moved, motion)
  claim is_moved_fit(best_fit(pairs), best_fit(moved), motion) and has_fit(moved) == has_fit(pairs)

  sums_move(pairs, moved, motion)
  before = Arrow { x: along(pairs), y: across(pairs) }
  after = Arrow { x: along(moved), y: across(moved) }
  prove spread_of(moved) == spread_of(pairs)
  turn_keeps_products(before, after, before, after, motion)
  prove (inner(before, before) == 0) == (before.x == 0 and before.y == 0)
  prove (inner(after, after) == 0) == (after.x == 0 and after.y == 0)
}

proof fn miss_stays(s: Similarity, t: Similarity, pair: Pair, moved: Pair, motion: Similarity) {
  require is_rigid(motion), is_moved_fit(s, t, motion), is_moved(pair, moved, motion)
  claim squared_miss(t, moved) == squared_miss(s, pair)

  before = Arrow { x: miss_x(s, pair), y: miss_y(s, pair) }
  after = Arrow { x: miss_x(t, moved), y: miss_y(t, moved) }
  turn_keeps_products(before, after, before, after, motion)
}

pub proof fn distances_stay(
  s: Similarity,
  t: Similarity,
  pairs: [Pair],
  moved: [Pair],
  motion: Similarity,
  tolerance: Microns,
) {
  require are_moved(pairs, moved, motion), is_moved_fit(s, t, motion)
  claim squared_error(t, moved) == squared_error(s, pairs)
  claim are_moved(
    pairs.filter(pair => is_within(tolerance, s, pair)),
    moved.filter(pair => is_within(tolerance, t, pair)),
    motion,
  )

  if pairs.size > 0 {
    last = pairs.size - 1
    miss_stays(s, t, pairs[last], moved[last], motion)
    distances_stay(s, t, pairs[..last], moved[..last], motion, tolerance)
  }
}

spec fn side(from: Pair, to: Pair) -> Arrow {
  Arrow {
    x: to.scanned.x.units - from.scanned.x.units,
    y: to.scanned.y.units - from.scanned.y.units,
  }
}

pub proof fn rule_stays(pairs: [Pair], moved: [Pair], motion: Similarity) {
  require are_moved(pairs, moved, motion), meets_three_mark_rule(pairs)
  claim meets_three_mark_rule(moved)

  prove moved.map(pair => pair.reference) == pairs.map(pair => pair.reference)
  prove every i in 0..pairs.size, j in 0..pairs.size, k in 0..pairs.size {
    geometry.is_triangle(pairs[i].scanned, pairs[j].scanned, pairs[k].scanned)
      == geometry.is_triangle(moved[i].scanned, moved[j].scanned, moved[k].scanned)
  } by {
    turn_keeps_products(
      side(pairs[i], pairs[j]),
      side(moved[i], moved[j]),
      side(pairs[i], pairs[k]),
      side(moved[i], moved[k]),
      motion,
    )
  }
}

// When two fits move alike, the one's size stays the same, and so does the other's place on it.
pub proof fn motion_cancels(
  s: Similarity,
  moved: Similarity,
  key: Similarity,
  moved_key: Similarity,
  motion: Similarity,
) {
  require is_rigid(motion), is_moved_fit(s, moved, motion), is_moved_fit(key, moved_key, motion)
  claim moved_key.a * moved_key.a + moved_key.b * moved_key.b == key.a * key.a + key.b * key.b
  claim chained(moved, inverted(moved_key)) == chained(s, inverted(key))

  (before, after) = (direction(key), direction(moved_key))
  turn_keeps_products(before, after, before, after, motion)
  turn_keeps_products(before, after, direction(s), direction(moved), motion)
  turn_keeps_products(before, after, between(s, key), between(moved, moved_key), motion)
}

// From where `key` puts the origin to where `s` does, times both divisors.
spec fn between(s: Similarity, key: Similarity) -> Arrow {
  Arrow {
    x: s.offset_x * key.divisor - key.offset_x * s.divisor,
    y: s.offset_y * key.divisor - key.offset_y * s.divisor,
  }
}

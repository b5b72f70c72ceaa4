// Finds the best consensus by trying every set of marks, from the largest down.
import big { Integer }
import ./fit { Microns, best_fit, exact, has_fit, is_within, squared_error }
import ./marks { Pair }
import ./outliers { Consensus, is_consensus }

// A rival's sum of squared distances is at most this many times the kept set's.
const rival_error_ratio = 4

// Whether `set` has three or more marks, and is just the marks that are near its own fit. They may
// be on one line: that's too little to correct a plate by, but it still shows which marks are good.
pub spec fn agrees(set: [Pair], pairs: [Pair], tolerance: Microns) -> Bool {
  set.size >= 3
    and has_fit(set)
    and set == pairs.filter(pair => is_within(tolerance, best_fit(set), pair))
}

// Whether `set` has more marks than `other`, or as many and a smaller sum of squared distances.
pub spec fn beats(set: [Pair], other: [Pair]) -> Bool {
  set.size > other.size or (set.size == other.size and has_less_error(set, other))
}

spec fn has_less_error(set: [Pair], other: [Pair]) -> Bool {
  opaque
  s = best_fit(set)
  t = best_fit(other)
  squared_error(s, set) * (t.divisor * t.divisor)
    < squared_error(t, other) * (s.divisor * s.divisor)
}

// Whether `set` is another choice of as many marks as `kept`, which agrees and fits nearly as well.
pub spec fn is_rival(set: [Pair], kept: [Pair], pairs: [Pair], tolerance: Microns) -> Bool {
  set != kept
    and set.size == kept.size
    and agrees(set, pairs, tolerance)
    and has_at_most_four_times_the_error(set, kept)
}

spec fn has_at_most_four_times_the_error(set: [Pair], other: [Pair]) -> Bool {
  opaque
  s = best_fit(set)
  t = best_fit(other)
  squared_error(s, set) * (t.divisor * t.divisor)
    <= 4 * (squared_error(t, other) * (s.divisor * s.divisor))
}

// Returns the largest consensus, and of those the one that fits best.
pub fn best_consensus(pairs: [Pair], tolerance: Microns) -> Consensus? {
  claim if result is some(found) { is_consensus(found, pairs, tolerance) }
  claim every set: List<Pair> {
    if agrees(set, pairs, tolerance) { result is some(found) and not beats(set, found.kept) }
  }

  for size in reverse 3..pairs.size + 1 {
    // None of the sizes that have been tried has a set that agrees.
    invariant every set: List<Pair> {
      if agrees(set, pairs, tolerance) { set.size < size }
    }

    if best_of_size(pairs, size, tolerance) is some(best) { return best }
  }

  none
}

fn best_of_size(pairs: [Pair], size: Size, tolerance: Microns) -> Consensus? {
  claim if result is some(found) {
    is_consensus(found, pairs, tolerance) and found.kept.size == size
  }

  claim every set: List<Pair> {
    if set.size == size and agrees(set, pairs, tolerance) {
      result is some(found) and not has_less_error(set, found.kept)
    }
  }

  sets = sublists(pairs, size)
  prove every set: List<Pair> {
    if agrees(set, pairs, tolerance) { is_sublist(set, pairs) }
  } by {
    filter_is_sublist(pairs, best_fit(set), tolerance)
  }

  var best: Consensus? = none
  for at, kept in sets {
    invariant if best is some(leader) {
      is_consensus(leader, pairs, tolerance) and leader.kept.size == size
    }

    invariant every set in sets[..at] {
      if agrees(set, pairs, tolerance) {
        best is some(leader) and not has_less_error(set, leader.kept)
      }
    }

    found = consensus_of(kept, pairs, tolerance) else continue
    if best is some(leader) and not fits_better(found, leader) { continue }
    best = found
  }

  best
}

// Whether other marks agree nearly as well as those that `best` keeps. They may be on one line.
pub fn has_rival(best: Consensus, pairs: [Pair], tolerance: Microns) -> Bool {
  proved require is_consensus(best, pairs, tolerance) and best.kept.size >= 3
  claim result == any set: List<Pair> { is_rival(set, best.kept, pairs, tolerance) }

  sets = sublists(pairs, best.kept.size)
  prove every set: List<Pair> {
    if agrees(set, pairs, tolerance) { is_sublist(set, pairs) }
  } by {
    filter_is_sublist(pairs, best_fit(set), tolerance)
  }

  for at, kept in sets {
    invariant every set in sets[..at] { not is_rival(set, best.kept, pairs, tolerance) }

    if kept == best.kept { continue }
    if consensus_of(kept, pairs, tolerance) is some(other) and fits_nearly_as_well(other, best) {
      return true
    }
  }

  false
}

// Returns every way to choose `size` of the pairs, each in their order.
fn sublists(pairs: [Pair], size: Size) -> List<List<Pair>> {
  claim every part in result { part.size == size }
  claim every part: List<Pair> {
    if part.size == size and is_sublist(part, pairs) { result.has(part) }
  }

  if size == 0 { return [[]] }
  if size > pairs.size { return [] }

  rest = pairs[..pairs.size - 1]
  sublists(rest, size) + sublists(rest, size - 1).map(part => part + pairs[rest.size..])
}

// Returns none unless the marks that are near the fit of `kept` are just those.
fn consensus_of(kept: [Pair], pairs: [Pair], tolerance: Microns) -> Consensus? {
  claim if result is some(found) { is_consensus(found, pairs, tolerance) and found.kept == kept }
  claim if kept.size >= 3 { (result is not none) == agrees(kept, pairs, tolerance) }

  fitted = try fit.least_squares(kept)

  // Most sets fail here at once, before the other marks are measured.
  if not kept.all(pair => fitted.is_near(pair, tolerance)) { return none }

  outliers.Split { near, far } = outliers.split(pairs, fitted, tolerance)
  if near != kept { return none }
  Consensus { fitted, kept: near, dropped: far }
}

fn fits_better(found: Consensus, other: Consensus) -> Bool {
  proved require exact(found.fitted) == best_fit(found.kept),
    exact(other.fitted) == best_fit(other.kept)
  claim result == has_less_error(found.kept, other.kept)

  error_beside(found, other).compare(error_beside(other, found)) < 0
}

fn fits_nearly_as_well(found: Consensus, other: Consensus) -> Bool {
  proved require exact(found.fitted) == best_fit(found.kept),
    exact(other.fitted) == best_fit(other.kept)
  claim result == has_at_most_four_times_the_error(found.kept, other.kept)

  error_beside(found, other).compare(error_beside(other, found).mul_int(rival_error_ratio)) <= 0
}

// Returns the sum of squared distances of `found`, over the denominator that it shares with
// `other`.
fn error_beside(found: Consensus, other: Consensus) -> Integer {
  found.fitted.total_error(found.kept).mul(other.fitted.divisor.mul(other.fitted.divisor))
}

// Whether `part` is `pairs` with some left out.
spec fn is_sublist(part: [Pair], pairs: [Pair]) -> Bool {
  claim if result { part.size <= pairs.size }

  last = part.last() else return true
  if pairs.size == 0 { return false }
  rest = pairs[..pairs.size - 1]
  is_sublist(part, rest) or (last == pairs[rest.size] and is_sublist(part[..part.size - 1], rest))
}

proof fn filter_is_sublist(pairs: [Pair], s: fit.Similarity, tolerance: Microns) {
  claim is_sublist(pairs.filter(pair => is_within(tolerance, s, pair)), pairs)

  if pairs.size > 0 { filter_is_sublist(pairs[..pairs.size - 1], s, tolerance) }
}

proof fn less_error_is_an_order(a: [Pair], b: [Pair], c: [Pair]) {
  about has_less_error(a, b), has_less_error(b, c)

  require best_fit(b).divisor > 0, best_fit(c).divisor > 0

  claim if has_less_error(a, b) and has_less_error(b, c) { has_less_error(a, c) }

  (s, t, u) = (best_fit(a), best_fit(b), best_fit(c))
  fractions_are_ordered(
    squared_error(s, a),
    s.divisor * s.divisor,
    squared_error(t, b),
    t.divisor * t.divisor,
    squared_error(u, c),
    u.divisor * u.divisor,
  )
}

// If a / p < b / q and b / q < c / r, then a / p < c / r.
proof fn fractions_are_ordered(a: Int, p: Int, b: Int, q: Int, c: Int, r: Int) {
  require p >= 0, q > 0, r > 0
  claim if a * q < b * p and b * r < c * q { a * r < c * p }
}

// Of two sets of one size that agree, one that isn't the other's rival is beaten by it.
pub proof fn rival_or_beaten(set: [Pair], kept: [Pair], pairs: [Pair], tolerance: Microns) {
  require agrees(set, pairs, tolerance), set != kept, set.size <= kept.size
  claim is_rival(set, kept, pairs, tolerance) or beats(kept, set)
}

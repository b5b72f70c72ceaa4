// Looks for the marks that agree with each other, so that the rest can be dropped.
//
// Dropping the farthest mark again and again isn't enough. A few bad marks can drag the fit so far
// that a good one looks the worst. So the search starts from fits of three marks, some of which
// have no bad one among them.
import random
import ./fit { Fit, Tolerance, Transform, exact, is_balanced }
import ./marks { Pair, meets_three_mark_rule }

// A plate with up to this many marks has all of its triples tried.
const max_marks_for_all_triples = 20

// A larger one has this many. If half its marks are bad, the chance that every triple has a bad one
// is under one in a billion.
const sampled_triples = 200

// Refitting settles in a few rounds. This only stops a cycle, which rounding could cause.
const max_refits = 100

pub data Split { near: List<Pair>, far: List<Pair> }

// Whether each mark is in just one of the lists, and it's the one that its distance calls for.
pub spec fn is_split(
  near: [Pair],
  far: [Pair],
  pairs: [Pair],
  transform: Transform,
  tolerance: Tolerance,
) -> Bool {
  near.size + far.size == pairs.size
    and (every pair in near { pairs.has(pair) and transform.is_near(pair, tolerance) })
    and (every pair in far { pairs.has(pair) and not transform.is_near(pair, tolerance) })
    and every pair in pairs { near.has(pair) or far.has(pair) }
}

pub fn split(pairs: [Pair], transform: Transform, tolerance: Tolerance) -> Split {
  claim is_split(result.near, result.far, pairs, transform, tolerance)

  var near = List<Pair>(), far = List<Pair>()
  for pair in pairs {
    if transform.is_near(pair, tolerance) { near.push(pair) } else { far.push(pair) }
  }

  Split { near, far }
}

pub data Consensus { fitted: Fit, kept: List<Pair>, dropped: List<Pair> }

// Whether the kept marks meet the three-mark rule, and are just those that are near their own fit.
pub spec fn is_consensus(found: Consensus, pairs: [Pair], tolerance: Tolerance) -> Bool {
  meets_three_mark_rule(found.kept)
    and is_balanced(exact(found.fitted), found.kept)
    and is_split(found.kept, found.dropped, pairs, found.fitted.transform(), tolerance)
}

// Returns the largest consensus that the search finds, and of those the one that fits best.
pub fn find_consensus(pairs: [Pair], tolerance: Tolerance) -> Consensus? {
  claim if result is some(found) { is_consensus(found, pairs, tolerance) }

  var best: Consensus? = none
  for (i, j, k) in starting_triples(pairs.size) {
    found = settle([pairs[i], pairs[j], pairs[k]], pairs, tolerance) else continue
    if best is some(leader) and not found.is_better_than(leader) { continue }
    best = found
  }

  grow(try best, pairs, tolerance)
}

fn starting_triples(count: Size) -> List<(Int, Int, Int)> {
  var triples = List<(Int, Int, Int)>()
  if count <= max_marks_for_all_triples {
    for k in 0..count {
      for j in 0..k {
        for i in 0..j { triples.push((i, j, k)) }
      }
    }
  } else {
    var rng = random.new(1)  // The seed is fixed, so that a scan always gets the same answer.
    for _ in 0..sampled_triples {
      triples.push((rng.below(count), rng.below(count), rng.below(count)))
    }
  }

  triples
}

// Fits `start`, then the marks that are near that fit, and so on until they stop changing.
fn settle(take start: List<Pair>, pairs: [Pair], tolerance: Tolerance) -> Consensus? {
  claim if result is some(found) { is_consensus(found, pairs, tolerance) }

  var kept = start
  for _ in 0..max_refits {
    fitted = try fit.least_squares(kept)
    Split { near, far } = split(pairs, fitted.transform(), tolerance)
    if near == kept {
      if marks.three_mark_defect(kept) is not none { return none }
      return Consensus { fitted, kept, dropped: far }
    }

    kept = near
  }

  none
}

// A good mark can be far from a fit that leaves it out, and near one that includes it. So this
// takes back the nearest of the other marks, for as long as that gives a larger consensus.
fn grow(take start: Consensus, pairs: [Pair], tolerance: Tolerance) -> Consensus {
  proved require is_consensus(start, pairs, tolerance)
  claim is_consensus(result, pairs, tolerance)

  var best = start
  loop {
    transform = best.fitted.transform()
    nearest = best.dropped.min_by(pair => transform.distance(pair)) else return best
    larger = settle(copy best.kept + [nearest], pairs, tolerance) else return best
    if larger.kept.size <= best.kept.size { return best }
    best = larger
  }
}

fn Consensus.is_better_than(self, other: Consensus) -> Bool {
  if @kept.size != other.kept.size { return @kept.size > other.kept.size }
  @squared_error() < other.squared_error()
}

fn Consensus.squared_error(self) -> F64 {
  transform = @fitted.transform()
  @kept.sum(pair => transform.residual(pair).length_squared())
}

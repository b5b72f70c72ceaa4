// Looks for the marks that agree with each other, so that the rest can be dropped.
//
// Dropping the farthest mark again and again isn't enough. A few bad marks can drag the fit so far
// that a good one looks the worst. So a small plate has every set of its marks tried. On a larger
// one the search starts from fits of three marks, some of which have no bad one among them.
import random
import ./exhaustive { agrees, beats }
import ./fit { Fit, Microns, best_fit, exact, has_fit, is_balanced, is_within }
import ./marks { Pair }

// A plate with up to this many marks has all of its sets tried. Each mark more doubles the work.
pub const max_marks_for_all_sets = 12

// One with up to this many has all of its triples tried.
const max_marks_for_all_triples = 20

// A larger one has this many. If half its marks are bad, the chance that every triple has a bad one
// is under one in a billion.
const sampled_triples = 200

// Refitting settles in a few rounds. This only stops a cycle, which rounding could cause.
const max_refits = 100

pub data Split { near: List<Pair>, far: List<Pair> }

// Whether each mark is in the one list that its true distance from the fit calls for.
pub spec fn is_split(
  near: [Pair],
  far: [Pair],
  pairs: [Pair],
  fitted: Fit,
  tolerance: Microns,
) -> Bool {
  near.size + far.size == pairs.size
    and near == pairs.filter(pair => is_within(tolerance, exact(fitted), pair))
    and far == pairs.filter(pair => not is_within(tolerance, exact(fitted), pair))
}

pub fn split(pairs: [Pair], fitted: Fit, tolerance: Microns) -> Split {
  claim is_split(result.near, result.far, pairs, fitted, tolerance)

  var near = List<Pair>(), far = List<Pair>()
  for pair in pairs {
    if fitted.is_near(pair, tolerance) { near.push(pair) } else { far.push(pair) }
  }

  Split { near, far }
}

fn rough_split(pairs: [Pair], fitted: Fit, tolerance: Microns) -> Split {
  transform = fitted.transform()
  var near = List<Pair>(), far = List<Pair>()
  for pair in pairs {
    if transform.rough_distance(pair) <= F64(tolerance) { near.push(pair) } else { far.push(pair) }
  }

  Split { near, far }
}

// The search measures in floating point, which is much quicker, and its winner is measured exactly.
type Measure = rough | exact

pub data Consensus { fitted: Fit, kept: List<Pair>, dropped: List<Pair> }

// Whether the kept marks are just those that are near their own fit. They may be on one line.
pub spec fn is_consensus(found: Consensus, pairs: [Pair], tolerance: Microns) -> Bool {
  has_fit(found.kept)
    and is_balanced(exact(found.fitted), found.kept)
    and exact(found.fitted) == best_fit(found.kept)
    and is_split(found.kept, found.dropped, pairs, found.fitted, tolerance)
}

// Returns the largest consensus that the search finds, and of those the one that fits best.
pub fn find_consensus(pairs: [Pair], tolerance: Microns) -> Consensus? {
  claim if result is some(found) { is_consensus(found, pairs, tolerance) }
  claim if pairs.size <= max_marks_for_all_sets {
    every set: List<Pair> {
      if agrees(set, pairs, tolerance) { result is some(found) and not beats(set, found.kept) }
    }
  }

  if pairs.size <= max_marks_for_all_sets { return exhaustive.best_consensus(pairs, tolerance) }
  search_from_triples(pairs, tolerance)
}

fn search_from_triples(pairs: [Pair], tolerance: Microns) -> Consensus? {
  claim if result is some(found) { is_consensus(found, pairs, tolerance) }

  var best: Consensus? = none
  for (i, j, k) in starting_triples(pairs.size) {
    found = settle([pairs[i], pairs[j], pairs[k]], pairs, tolerance, :rough) else continue
    if best is some(leader) and not found.is_better_than(leader) { continue }
    best = found
  }

  winner = grow(try best, pairs, tolerance)
  settle(winner.kept, pairs, tolerance, :exact)
}

fn starting_triples(count: Size) -> List<(Int, Int, Int)> {
  var triples = List<(Int, Int, Int)>()
  if count <= max_marks_for_all_triples {
    for k in 0..count {
      for j in 0..k {
        for i in 0..j { triples.push((i, j, k)) }
      }
    }
  } else {
    var rng = random.new(1)  // The seed is fixed, so that a scan always gets the same answer.
    for _ in 0..sampled_triples {
      triples.push((rng.below(count), rng.below(count), rng.below(count)))
    }
  }

  triples
}

// Fits `start`, then the marks that are near that fit, and so on until they stop changing.
fn settle(
  take start: List<Pair>,
  pairs: [Pair],
  tolerance: Microns,
  measure: Measure,
) -> Consensus? {
  claim if measure is :exact and result is some(found) { is_consensus(found, pairs, tolerance) }

  var kept = start
  for _ in 0..max_refits {
    fitted = try fit.least_squares(kept)
    Split { near, far } = match measure {
      :rough => rough_split(pairs, fitted, tolerance)
      :exact => split(pairs, fitted, tolerance)
    }

    if near == kept {
      if kept.size < 3 { return none }
      return Consensus { fitted, kept, dropped: far }
    }

    kept = near
  }

  none
}

// A good mark can be far from a fit that leaves it out, and near one that includes it. So this
// takes back the nearest of the other marks, for as long as that gives a larger consensus.
fn grow(take start: Consensus, pairs: [Pair], tolerance: Microns) -> Consensus {
  var best = start
  loop {
    transform = best.fitted.transform()
    nearest = best.dropped.min_by(pair => transform.rough_distance(pair)) else return best
    larger = settle(copy best.kept + [nearest], pairs, tolerance, :rough) else return best
    if larger.kept.size <= best.kept.size { return best }
    best = larger
  }
}

fn Consensus.is_better_than(self, other: Consensus) -> Bool {
  if @kept.size != other.kept.size { return @kept.size > other.kept.size }
  @squared_error() < other.squared_error()
}

fn Consensus.squared_error(self) -> F64 {
  transform = @fitted.transform()
  @kept.sum(pair => transform.residual(pair).length_squared())
}

// Finds the best consensus by trying every set of marks, from the largest down.
import ./fit { Tolerance }
import ./marks { Pair }
import ./outliers { Consensus, is_consensus }

// Returns the largest consensus, and of those the one that fits best.
pub fn best_consensus(pairs: [Pair], tolerance: Tolerance) -> Consensus? {
  claim if result is some(found) { is_consensus(found, pairs, tolerance) }

  for size in reverse 3..pairs.size + 1 {
    if best_of_size(pairs, size, tolerance) is some(best) { return best }
  }

  none
}

fn best_of_size(pairs: [Pair], size: Size, tolerance: Tolerance) -> Consensus? {
  claim if result is some(found) { is_consensus(found, pairs, tolerance) }

  var best: Consensus? = none
  for kept in sublists(pairs, size) {
    found = consensus_of(kept, pairs, tolerance) else continue
    if best is some(leader) and not fits_better(found, leader) { continue }
    best = found
  }

  best
}

// Returns every way to choose `size` of the pairs, each in their order.
fn sublists(pairs: [Pair], size: Size) -> List<List<Pair>> {
  if size == 0 { return [[]] }
  if size > pairs.size { return [] }

  rest = pairs[..pairs.size - 1]
  sublists(rest, size) + sublists(rest, size - 1).map(part => part + pairs[rest.size..])
}

// Returns none unless the marks that are near the fit of `kept` are just those.
fn consensus_of(kept: [Pair], pairs: [Pair], tolerance: Tolerance) -> Consensus? {
  claim if result is some(found) { is_consensus(found, pairs, tolerance) }

  fitted = try fit.least_squares(kept)

  // Most sets fail here at once, before the other marks are measured.
  if not kept.all(pair => fitted.is_near(pair, tolerance)) { return none }

  outliers.Split { near, far } = outliers.split(pairs, fitted, tolerance)
  if near != kept or marks.three_mark_defect(kept) is not none { return none }
  Consensus { fitted, kept: near, dropped: far }
}

fn fits_better(found: Consensus, other: Consensus) -> Bool {
  error = found.fitted.total_error(found.kept).mul(other.fitted.divisor.mul(other.fitted.divisor))
  other_error =
    other.fitted.total_error(other.kept).mul(found.fitted.divisor.mul(found.fitted.divisor))
  error.compare(other_error) < 0
}

// How far a plate is from the key, and whether a press that can't resize can mend that.
import arrays
import big { Integer }
import ./correction { Correction, is_over }
import ./fit { Fit, Similarity, Tolerance, exact, is_distance, is_within }
import ./geometry { Position }
import ./marks { Pair }

// The register limit, and the corners of the layout that it's applied to.
pub data Gauge { corners: [Position; 4], limit: Tolerance }

pub type Verdict = in_register | shift_and_turn | not_enough

pub data Gap {
  apart: Integer,  // in microns
  left: Integer,   // in microns, after the shift and the turn
  verdict: Verdict,
}

// Whether the farthest that `s` moves any of the corners is `microns`, to the nearest one.
spec fn is_farthest_move(microns: Int, s: Similarity, corners: [Position; 4]) -> Bool {
  (any corner in corners { is_distance(microns, s, unmoved(corner)) })
    and every corner in corners { is_within(microns, s, unmoved(corner)) }
}

pub spec fn is_gap(
  gap: Gap,
  placing: Fit,
  printed: Correction,
  pivot: Position,
  gauge: Gauge,
) -> Bool {
  is_farthest_move(gap.apart.value(), exact(placing), gauge.corners)
    and (if printed.shift_and_turn(pivot) returns press {
      if placing.then(press) returns mended {
        is_farthest_move(gap.left.value(), exact(mended), gauge.corners)
      }
    })
    and (gap.verdict is :in_register) == (gap.apart.value() <= gauge.limit)
    and (gap.verdict is :shift_and_turn) == (gap.left.value() <= gauge.limit < gap.apart.value())
}

pub fn measure(placing: Fit, printed: Correction, pivot: Position, gauge: Gauge) -> Gap {
  claim is_gap(result, placing, printed, pivot, gauge)

  apart = farthest_move(placing, gauge.corners)
  left = farthest_move(placing.then(printed.shift_and_turn(pivot)), gauge.corners)
  verdict: Verdict = if not is_over(apart, gauge.limit) {
    :in_register
  } else if not is_over(left, gauge.limit) {
    :shift_and_turn
  } else {
    :not_enough
  }

  Gap { apart, left, verdict }
}

// Returns the farthest that the fit moves any of the corners, in whole microns.
fn farthest_move(fitted: Fit, corners: [Position; 4]) -> Integer {
  require fitted.divisor.sign() > 0
  claim is_farthest_move(result.value(), exact(fitted), corners)

  moves = arrays.map(corners, corner => fitted.distance(unmoved(corner)))
  farthest = larger(larger(moves[0], moves[1]), larger(moves[2], moves[3]))
  prove every i in 0..4 {
    is_within(farthest.value(), exact(fitted), unmoved(corners[i]))
  } by {
    fit.judged_as_printed(moves[i].value(), farthest.value(), exact(fitted), unmoved(corners[i]))
  }

  farthest
}

fn larger(a: Integer, b: Integer) -> Integer {
  if a.compare(b) >= 0 { a } else { b }
}

// A mark that's in register. Its distance from a fit is how far that fit moves it.
fn unmoved(position: Position) -> Pair {
  Pair { label: "", reference: position, scanned: position }
}

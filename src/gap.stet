// How far a plate is from the key, and whether a press that can't resize can mend that.
import big { Integer }
import ./correction { Correction, is_over }
import ./fit { Fit, Tolerance }
import ./geometry { Position }
import ./marks { Pair }

// The register limit, and the corners of the layout that it's applied to.
pub data Gauge { corners: [Position; 4], limit: Tolerance }

pub type Verdict = in_register | shift_and_turn | not_enough

pub data Gap {
  apart: Integer,  // in microns
  left: Integer,   // in microns, after the shift and the turn
  verdict: Verdict,
}

pub fn measure(placing: Fit, printed: Correction, pivot: Position, gauge: Gauge) -> Gap {
  apart = farthest_move(placing, gauge.corners)
  left = farthest_move(placing.then(printed.shift_and_turn(pivot)), gauge.corners)
  verdict: Verdict = if not is_over(apart, gauge.limit) {
    :in_register
  } else if not is_over(left, gauge.limit) {
    :shift_and_turn
  } else {
    :not_enough
  }

  Gap { apart, left, verdict }
}

// Returns the farthest that the fit moves any of the corners, in whole microns.
fn farthest_move(fitted: Fit, corners: [Position; 4]) -> Integer {
  var farthest = Integer.from_int(0)
  for corner in corners {
    microns = fitted.distance(unmoved(corner))
    if microns.compare(farthest) > 0 { farthest = microns }
  }

  farthest
}

// A mark that's in register. Its distance from a fit is how far that fit moves it.
fn unmoved(position: Position) -> Pair {
  Pair { label: "", reference: position, scanned: position }
}

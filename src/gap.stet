// How far a plate is from the key, and whether a press that can't resize can mend that.
import big { Integer }
import ./correction { Correction, is_over }
import ./fit { Fit, Microns, Similarity, exact, is_distance, is_within }
import ./geometry { Bounds, LayoutBox, Position }
import ./marks { Pair }

pub type Verdict = in_register | shift_and_turn | not_enough

pub data Gap {
  key_name: Text,
  apart: Integer,  // in microns
  left: Integer,   // in microns, after the shift and the turn
  verdict: Verdict,
}

// Whether the farthest that `s` moves any of the corners is `microns`, to the nearest one.
spec fn is_farthest_move(microns: Int, s: Similarity, corners: [Position; 4]) -> Bool {
  (any corner in corners { is_distance(microns, s, unmoved(corner)) })
    and every corner in corners { is_within(microns, s, unmoved(corner)) }
}

pub spec fn is_gap(
  gap: Gap,
  placing: Fit,
  printed: Correction,
  box: LayoutBox,
  limit: Microns,
) -> Bool {
  is_farthest_move(gap.apart.value(), exact(placing), box.bounds.corners())
    and (if printed.shift_and_turn(box.pivot) returns press {
      if placing.then(press) returns mended {
        is_farthest_move(gap.left.value(), exact(mended), box.bounds.corners())
      }
    })
    and (gap.verdict is :in_register) == (gap.apart.value() <= limit)
    and (gap.verdict is :shift_and_turn) == (gap.left.value() <= limit < gap.apart.value())
}

pub fn measure(
  placing: Fit,
  printed: Correction,
  box: LayoutBox,
  key_name: Str,
  limit: Microns,
) -> Gap {
  claim result.key_name == key_name and is_gap(result, placing, printed, box, limit)

  apart = farthest_move(placing, box.bounds.corners())
  left = farthest_move(placing.then(printed.shift_and_turn(box.pivot)), box.bounds.corners())
  verdict: Verdict = if not is_over(apart, limit) {
    :in_register
  } else if not is_over(left, limit) {
    :shift_and_turn
  } else {
    :not_enough
  }

  Gap { key_name, apart, left, verdict }
}

// Returns the farthest that the fit moves any of the corners, in whole microns.
fn farthest_move(fitted: Fit, corners: [Position; 4]) -> Integer {
  require fitted.divisor.sign() > 0
  claim is_farthest_move(result.value(), exact(fitted), corners)

  moves = corners.map(corner => fitted.distance(unmoved(corner)))
  farthest = larger(larger(moves[0], moves[1]), larger(moves[2], moves[3]))
  prove every i in 0..4 {
    is_within(farthest.value(), exact(fitted), unmoved(corners[i]))
  } by {
    fit.judged_as_printed(moves[i].value(), farthest.value(), exact(fitted), unmoved(corners[i]))
  }

  farthest
}

fn larger(a: Integer, b: Integer) -> Integer {
  if a.compare(b) >= 0 { a } else { b }
}

// A mark that's in register. Its distance from a fit is how far that fit moves it.
fn unmoved(position: Position) -> Pair {
  Pair { label: "", reference: position, scanned: position }
}

// No point in the box is farther out than its corners are. So a plate that's in register, or that a
// shift and turn would bring there, has its fit within the limit at every mark of the layout.
pub proof fn corners_are_worst(
  microns: Int,
  limit: Int,
  s: Similarity,
  bounds: Bounds,
  at: Position,
) {
  require s.divisor > 0, is_farthest_move(microns, s, bounds.corners()), microns <= limit
  require geometry.is_inside(at, bounds)
  claim is_within(limit, s, unmoved(at))

  Bounds { low, high } = bounds
  corners = bounds.corners()
  spec bend = (s.a - s.divisor) * (s.a - s.divisor) + s.b * s.b
  spec slope_x = 2 * ((s.a - s.divisor) * s.offset_x + s.b * s.offset_y)
  spec slope_y = 2 * ((s.a - s.divisor) * s.offset_y - s.b * s.offset_x)
  prove every p in [at, corners[0], corners[1], corners[2], corners[3]] {
    fit.squared_miss(s, unmoved(p))
      == parabola(bend, slope_x, p.x.units)
        + parabola(bend, slope_y, p.y.units)
        + s.offset_x * s.offset_x
        + s.offset_y * s.offset_y
  }

  an_end_is_highest(bend, slope_x, low.x.units, at.x.units, high.x.units)
  an_end_is_highest(bend, slope_y, low.y.units, at.y.units, high.y.units)

  // The squared distance is a parabola in x plus one in y, so it's highest at a corner.
  prove any corner in corners {
    fit.squared_miss(s, unmoved(at)) <= fit.squared_miss(s, unmoved(corner))
  }

  prove is_within(microns, s, unmoved(at))
}

spec fn parabola(bend: Int, slope: Int, x: Int) -> Int { bend * x * x + slope * x }

proof fn an_end_is_highest(bend: Int, slope: Int, low: Int, x: Int, high: Int) {
  require bend >= 0, low <= x <= high
  claim parabola(bend, slope, x) <= parabola(bend, slope, low)
    or parabola(bend, slope, x) <= parabola(bend, slope, high)

  prove parabola(bend, slope, x) - parabola(bend, slope, low)
    == (x - low) * (bend * (x + low) + slope)
  prove parabola(bend, slope, high) - parabola(bend, slope, x)
    == (high - x) * (bend * (x + high) + slope)
  prove bend * (x + low) <= bend * (x + high)

  if bend * (x + low) + slope <= 0 {
    prove (x - low) * (bend * (x + low) + slope) <= 0
  } else {
    prove (high - x) * (bend * (x + high) + slope) >= 0
  }
}

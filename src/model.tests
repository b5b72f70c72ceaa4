// A slow and plain solver for the tests to compare with. It shares no arithmetic with the program.
import ./geometry { Point }
import ./marks { Pair }

// Takes `from` to `to`, and turns and resizes about that as multiplying by a + bi does.
pub data Model { from: Point, to: Point, a: F64, b: F64 }

pub fn Model.new(pairs: [Pair]) -> Model {
  var from = Point { x: 0, y: 0 }, to = Point { x: 0, y: 0 }
  for pair in pairs {
    from += pair.reference.point() / F64(pairs.size)
    to += pair.scanned.point() / F64(pairs.size)
  }

  var a = 0.0, b = 0.0, spread = 0.0
  for pair in pairs {
    p = pair.reference.point() - from
    q = pair.scanned.point() - to
    a += p.x * q.x + p.y * q.y
    b += p.x * q.y - p.y * q.x
    spread += p.x * p.x + p.y * p.y
  }

  Model { from, to, a: a / spread, b: b / spread }
}

pub fn Model.place(self, point: Point) -> Point {
  p = point - @from
  @to + Point { x: @a * p.x - @b * p.y, y: @b * p.x + @a * p.y }
}

pub fn Model.microns_from(self, pair: Pair) -> F64 {
  miss = pair.scanned.point() - @place(pair.reference.point())
  miss.x.hypot(miss.y) / 1000
}

// Tries every set of marks. Of those that are just the marks near their own fit, returns the
// largest, and of two as large, the one that fits better. It may break the three-mark rule.
pub fn best_set(pairs: [Pair], tolerance: F64) -> List<Pair>? {
  var best: List<Pair>? = none, best_rank = (0, 0.0)
  for mask in 0..(1 << pairs.size) {
    var kept = List<Pair>()
    for i, pair in pairs {
      if (mask >> i) % 2 == 1 { kept.push(pair) }
    }

    if kept.size < 3 { continue }
    model = Model(kept)
    if pairs.filter(pair => model.microns_from(pair).round_half_even() <= tolerance) != kept {
      continue
    }

    rank = (kept.size, -kept.sum(pair => model.microns_from(pair).powi(2)))
    if rank > best_rank {
      best = kept
      best_rank = rank
    }
  }

  best
}

// A slow and plain solver for the tests to compare with. It shares no arithmetic with the program.
import ./geometry { Point }
import ./marks { Pair }

// Takes `from` to `to`, and turns and resizes about that as multiplying by a + bi does.
pub data Model { from: Point, to: Point, a: F64, b: F64 }

pub fn Model.new(pairs: [Pair]) -> Model {
  var from = Point { x: 0, y: 0 }, to = Point { x: 0, y: 0 }
  for pair in pairs {
    from += pair.reference.point() / F64(pairs.size)
    to += pair.scanned.point() / F64(pairs.size)
  }

  var a = 0.0, b = 0.0, spread = 0.0
  for pair in pairs {
    p = pair.reference.point() - from
    q = pair.scanned.point() - to
    a += p.x * q.x + p.y * q.y
    b += p.x * q.y - p.y * q.x
    spread += p.x * p.x + p.y * p.y
  }

  Model { from, to, a: a / spread, b: b / spread }
}

pub fn Model.place(self, point: Point) -> Point {
  p = point - @from
  @to + Point { x: @a * p.x - @b * p.y, y: @b * p.x + @a * p.y }
}

// Returns the model that applies this one, and then undoes the key's.
pub fn Model.placed_by(self, key: Model) -> Model {
  scale = key.a * key.a + key.b * key.b
  undo_key = Model { from: key.to, to: key.from, a: key.a / scale, b: -key.b / scale }
  Model {
    from: @from,
    to: undo_key.place(@to),
    a: undo_key.a * @a - undo_key.b * @b,
    b: undo_key.b * @a + undo_key.a * @b,
  }
}

// What the operator does: a shift in microns, then a turn and a change of size about the pivot.
pub fn adjustment(shift: Point, degrees: F64, microns_per_meter: F64, pivot: Point) -> Model {
  scale = 1 + microns_per_meter / 1e6
  angle = degrees.to_radians()
  Model { from: pivot - shift * 1000, to: pivot, a: scale * angle.cos(), b: scale * angle.sin() }
}

pub fn microns_between(p: Point, q: Point) -> F64 { (p.x - q.x).hypot(p.y - q.y) / 1000 }

pub fn Model.microns_from(self, pair: Pair) -> F64 {
  miss = pair.scanned.point() - @place(pair.reference.point())
  miss.x.hypot(miss.y) / 1000
}

// Returns every set of `size` marks that's just the marks near its own fit.
fn sets_that_agree(pairs: [Pair], size: Int, tolerance: F64) -> List<List<Pair>> {
  var sets = List<List<Pair>>()
  for mask in 0..(1 << pairs.size) {
    if u64(mask).count_ones() != size { continue }

    var kept = List<Pair>()
    for i, pair in pairs {
      if (mask >> i) % 2 == 1 { kept.push(pair) }
    }

    model = Model(kept)
    if pairs.filter(pair => model.microns_from(pair).round_half_even() <= tolerance) == kept {
      sets.push(kept)
    }
  }

  sets
}

fn error_of(set: [Pair]) -> F64 {
  model = Model(set)
  set.sum(pair => model.microns_from(pair).powi(2))
}

// Of the sets that agree, returns the largest, and of two as large, the one that fits better. It
// may break the three-mark rule.
pub fn best_set(pairs: [Pair], tolerance: F64) -> List<Pair>? {
  for size in reverse 3..=pairs.size {
    sets = sets_that_agree(pairs, size, tolerance)
    if sets.min_by(set => error_of(set)) is some(best) { return best }
  }

  none
}

// Whether the plate has up to 12 marks, and another set as large as `kept` agrees, with at most
// four times its error.
pub fn has_rival(kept: [Pair], pairs: [Pair], tolerance: F64) -> Bool {
  pairs.size <= 12
    and sets_that_agree(pairs, kept.size, tolerance)
      .any(set => set != kept and error_of(set) <= 4 * error_of(kept))
}

// Whether the box around `kept` is under half as wide, or under half as tall, as the layout's.
pub fn is_narrow(kept: [Pair], layout: [Pair]) -> Bool {
  (own, whole) = (box_size(kept), box_size(layout))
  own.x < whole.x / 2 or own.y < whole.y / 2
}

fn box_size(pairs: [Pair]) -> Point {
  var size = Point { x: 0, y: 0 }
  for a in pairs {
    for b in pairs {
      step = a.reference.point() - b.reference.point()
      size = Point { x: max(size.x, step.x), y: max(size.y, step.y) }
    }
  }

  size
}

// Whether half or more of the labels that are on both plates were dropped from either one.
pub fn drops_half_of_shared(key: [Pair], own: [Pair], tolerance: F64) -> Bool {
  var dropped = Set<Text>()
  for pairs in [key, own] {
    kept = best_set(pairs, tolerance) else continue
    dropped.extend(pairs.filter(pair => not kept.has(pair)).map(pair => pair.label))
  }

  shared = own.filter(pair => key.any(other => other.label == pair.label))
  not shared.is_empty() and 2 * shared.count(pair => dropped.has(pair.label)) >= shared.size
}

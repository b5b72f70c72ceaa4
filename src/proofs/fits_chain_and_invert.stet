// What it means to follow one fit by another, or to undo one.
part of fit

// Where `s` puts the point (x, y) / scale, times that scale and the divisor.
pub spec fn put_x(s: Similarity, x: Int, y: Int, scale: Int) -> Int {
  s.a * x - s.b * y + s.offset_x * scale
}

pub spec fn put_y(s: Similarity, x: Int, y: Int, scale: Int) -> Int {
  s.b * x + s.a * y + s.offset_y * scale
}

// Whether `first` and then `second` take the position to just where `whole` does.
pub spec fn add_up_to(
  whole: Similarity,
  first: Similarity,
  second: Similarity,
  at: Position,
) -> Bool {
  (x, y) = (at.x.units, at.y.units)
  (first_x, first_y) = (put_x(first, x, y, 1), put_y(first, x, y, 1))
  divisor = first.divisor * second.divisor
  put_x(second, first_x, first_y, first.divisor) * whole.divisor == put_x(whole, x, y, 1) * divisor
    and put_y(second, first_x, first_y, first.divisor) * whole.divisor
      == put_y(whole, x, y, 1) * divisor
}

// Whether `s` only moves and turns.
pub spec fn is_rigid(s: Similarity) -> Bool {
  s.divisor > 0 and s.a * s.a + s.b * s.b == s.divisor * s.divisor
}

// Whether `s` has an inverse.
pub spec fn is_proper(s: Similarity) -> Bool { s.divisor > 0 and s.a * s.a + s.b * s.b > 0 }

pub spec fn chained(first: Similarity, second: Similarity) -> Similarity {
  Similarity {
    a: put_x(second, first.a, first.b, 0),
    b: put_y(second, first.a, first.b, 0),
    offset_x: put_x(second, first.offset_x, first.offset_y, first.divisor),
    offset_y: put_y(second, first.offset_x, first.offset_y, first.divisor),
    divisor: first.divisor * second.divisor,
  }
}

pub spec fn inverted(s: Similarity) -> Similarity {
  Similarity {
    a: s.a * s.divisor,
    b: -s.b * s.divisor,
    offset_x: -s.a * s.offset_x - s.b * s.offset_y,
    offset_y: s.b * s.offset_x - s.a * s.offset_y,
    divisor: s.a * s.a + s.b * s.b,
  }
}

pub proof fn inverse_cancels(s: Similarity, key: Similarity, at: Position) {
  claim add_up_to(s, chained(s, inverted(key)), key, at)
}

pub proof fn chain_keeps_kind(first: Similarity, second: Similarity) {
  claim if is_rigid(first) and is_rigid(second) { is_rigid(chained(first, second)) }
  claim if is_proper(first) and is_proper(second) { is_proper(chained(first, second)) }
}

pub proof fn inverse_keeps_kind(s: Similarity) {
  claim if is_rigid(s) { is_rigid(inverted(s)) }
  claim if is_proper(s) { is_proper(inverted(s)) }
}

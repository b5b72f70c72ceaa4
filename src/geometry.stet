// Positions on the sheet, and the three-mark rule.

// Positions are exact, to the nanometer, so that "on one line" and "a tie" mean just that.
pub type Millimeters = Decimal(6)

// A kilometer each way is beyond any press, and keeps products of coordinates within an i128.
pub type Coordinate = Millimeters where -1_000_000 <= it <= 1_000_000

pub data Position { x: Coordinate, y: Coordinate }

// Whether `middle` is halfway from the least of the values to the greatest, to the nanometer.
spec fn is_midway(middle: Coordinate, values: [Coordinate]) -> Bool {
  any low in values {
    any high in values {
      (every value in values { low <= value <= high })
        and -1 <= 2 * middle.units - low.units - high.units <= 1
    }
  }
}

pub spec fn is_center(middle: Position, positions: [Position]) -> Bool {
  is_midway(middle.x, positions.map(position => position.x))
    and is_midway(middle.y, positions.map(position => position.y))
}

// Returns the center of the box around the positions.
pub fn center(positions: [Position]) -> Position {
  require not positions.is_empty()
  claim is_center(result, positions)

  Position {
    x: midway(positions.map(position => position.x)),
    y: midway(positions.map(position => position.y)),
  }
}

fn midway(values: [Coordinate]) -> Coordinate {
  claim is_midway(result, values)

  (low, high) = extremes(values)
  (low + high).div(2, :half_even)
}

// A box whose sides are along the axes. `low` has its least x and y, and `high` its greatest.
pub data Bounds { low: Position, high: Position }

pub spec fn is_inside(position: Position, bounds: Bounds) -> Bool {
  bounds.low.x <= position.x <= bounds.high.x and bounds.low.y <= position.y <= bounds.high.y
}

// Whether the bounds hold all of the positions, and have one on each of their sides.
pub spec fn are_bounds_of(bounds: Bounds, positions: [Position]) -> Bool {
  (every position in positions { is_inside(position, bounds) })
    and every corner in [bounds.low, bounds.high] {
      positions.any(position => position.x == corner.x)
        and positions.any(position => position.y == corner.y)
    }
}

pub fn bounds_of(positions: [Position]) -> Bounds {
  require not positions.is_empty()
  claim are_bounds_of(result, positions)

  (left, right) = extremes(positions.map(position => position.x))
  (bottom, top) = extremes(positions.map(position => position.y))
  Bounds { low: Position { x: left, y: bottom }, high: Position { x: right, y: top } }
}

pub fn Bounds.width(self) -> Millimeters { @high.x - @low.x }

pub fn Bounds.height(self) -> Millimeters { @high.y - @low.y }

pub fn Bounds.corners(self) -> [Position; 4] {
  claim every at: Position {
    result.has(at) == ((at.x == @low.x or at.x == @high.x) and (at.y == @low.y or at.y == @high.y))
  }

  [@low, Position { x: @high.x, y: @low.y }, Position { x: @low.x, y: @high.y }, @high]
}

// The box around the layout's marks, which every plate is judged by. The pivot is its center.
pub data LayoutBox { bounds: Bounds, pivot: Position }

pub fn box_around(positions: [Position]) -> LayoutBox {
  require not positions.is_empty()
  claim are_bounds_of(result.bounds, positions) and is_center(result.pivot, positions)

  LayoutBox { bounds: bounds_of(positions), pivot: center(positions) }
}

fn extremes(values: [Coordinate]) -> (Coordinate, Coordinate) {
  (values.min() else panic("there's a value"), values.max() else panic("there's a value"))
}

// A position or a residual in nanometers, for arithmetic that needn't be exact.
pub data Point { x: F64, y: F64 }

pub Point is vector

pub fn Position.point(self) -> Point { Point { x: F64(@x.units), y: F64(@y.units) } }

pub fn Point.length_squared(self) -> F64 { @x * @x + @y * @y }

// The ways that positions can fall short of the three-mark rule.
pub type Shortfall = too_few_positions | on_one_line

// Whether the triangle abc has an area, which also means that its corners are distinct.
pub spec fn is_triangle(a: Position, b: Position, c: Position) -> Bool {
  (b.x.units - a.x.units) * (c.y.units - a.y.units)
    != (b.y.units - a.y.units) * (c.x.units - a.x.units)
}

pub spec fn has_triangle(positions: [Position]) -> Bool {
  any a in positions {
    any b in positions {
      any c in positions { is_triangle(a, b, c) }
    }
  }
}

pub spec fn has_three_distinct(positions: [Position]) -> Bool {
  any a in positions {
    any b in positions {
      any c in positions { a != b and a != c and b != c }
    }
  }
}

// Returns none if three of the positions are distinct and aren't on one line.
pub fn shortfall(positions: [Position]) -> Shortfall? {
  claim (result is none) == has_triangle(positions)
  claim (result == :too_few_positions) == not has_three_distinct(positions)

  first = positions.first() else return :too_few_positions
  second = positions.first_where(position => position != first) else return :too_few_positions
  if positions.all(position => position == first or position == second) {
    return :too_few_positions
  }

  if positions.all(position => is_on_line(first, second, position)) {
    proof line_has_no_triangle(first, second, positions)
    return :on_one_line
  }

  none
}

fn is_on_line(from: Position, to: Position, position: Position) -> Bool {
  i128(to.x.units - from.x.units) * (position.y.units - from.y.units)
    == i128(to.y.units - from.y.units) * (position.x.units - from.x.units)
}

proof fn line_has_no_triangle(from: Position, to: Position, positions: [Position]) {
  require from != to, every position in positions { not is_triangle(from, to, position) }
  claim not has_triangle(positions)

  prove every a in positions {
    every b in positions {
      every c in positions { not is_triangle(a, b, c) }
    }
  }
}

pub proof fn triangle_has_two_corners(positions: [Position]) {
  require has_triangle(positions)
  claim any position in positions { position != positions[0] }
}

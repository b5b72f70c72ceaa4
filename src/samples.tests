// Marks and helpers for the other modules' tests.
import random
import ./fit { Fit }
import ./geometry { Coordinate, LayoutBox, Millimeters, Position }
import ./marks { Pair }
import ./plate { Outcome, Solution }

pub fn at(x: Coordinate, y: Coordinate) -> Position { Position { x, y } }

pub fn plain_box() -> LayoutBox { geometry.box_around([at(0, 0), at(700, 500)]) }

// A mark whose reference is at (x, y), and which landed (dx, dy) from there.
pub fn mark(x: Coordinate, y: Coordinate, dx: Millimeters = 0, dy: Millimeters = 0) -> Pair {
  Pair { label: "{x} {y}", reference: at(x, y), scanned: at(x + dx, y + dy) }
}

pub fn fit_of(pairs: [Pair]) -> Fit {
  fit.least_squares(pairs) else panic("these marks have a fit")
}

pub fn solution_in(outcome: Outcome) -> Solution {
  :solved(solution) = outcome else panic("this plate is solvable")
  solution
}

// Marks from a 4 by 4 grid. Their noise may be as large as the tolerance, and a fifth are smudged
// by a few times that, so that many sets nearly agree.
pub fn doubtful_marks(count: Size, edit rng: random.Rng) -> List<Pair> {
  var cells = List.filled_by(16, i => i)
  rng.shuffle(edit cells)
  noise = 10_000 + rng.below(60_000)
  cells[..count].map(cell => {
    limit = if rng.below(5) == 0 { 200_000 } else { noise }
    dx = Millimeters.units(rng.below(2 * limit) - limit)
    dy = Millimeters.units(rng.below(2 * limit) - limit)
    mark(Millimeters(cell % 4 * 230), Millimeters(cell / 4 * 160), dx, dy)
  })
}

// Marks from a 4 by 4 grid that has stretched along x by 0.1 to 0.4 mm. Each is followed by its
// mirror image, so that sets often fit just as well as each other.
pub fn stretched_marks(count: Size, edit rng: random.Rng) -> List<Pair> {
  var cells = List.filled_by(8, i => i)
  rng.shuffle(edit cells)
  stretch = Millimeters.units(33_000 + rng.below(100_000))
  List.filled_by(count, i => {
    cell = cells[i / 2]
    column = if i % 2 == 0 { cell % 2 } else { 3 - cell % 2 }
    mark(Millimeters(column * 230), Millimeters(cell / 2 * 160), stretch * column)
  })
}

// Coordinates that make for the largest and smallest sizes that a fit can have.
pub table Extreme | millimeters: Coordinate {
  lowest          | -1_000_000
  zero            | 0
  nanometer       | 0.000001
  nearly_highest  | 999_999.999999
  highest         | 1_000_000
}

pub type ExtremeRows = [(Extreme, Extreme, Extreme, Extreme); 5]

pub fn extreme_marks(rows: ExtremeRows, extra: u8) -> List<Pair> {
  List.filled_by(3 + extra % 3, i => {
    (x, y, scanned_x, scanned_y) = rows[i]
    Pair {
      label: "{i}",
      reference: at(x.millimeters, y.millimeters),
      scanned: at(scanned_x.millimeters, scanned_y.millimeters),
    }
  })
}

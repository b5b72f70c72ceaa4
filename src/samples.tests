// Marks for the other modules' tests.
import random
import ./geometry { Coordinate, Millimeters, Position }
import ./marks { Pair }

pub fn at(x: Coordinate, y: Coordinate) -> Position { Position { x, y } }

// A mark whose reference is at (x, y), and which landed (dx, dy) from there.
pub fn mark(x: Coordinate, y: Coordinate, dx: Millimeters = 0, dy: Millimeters = 0) -> Pair {
  Pair { label: "{x} {y}", reference: at(x, y), scanned: at(x + dx, y + dy) }
}

// Marks from a 4 by 4 grid. Their noise may be as large as the tolerance, and a fifth are smudged
// by a few times that, so that many sets nearly agree.
pub fn doubtful_sheet(count: Size, edit rng: random.Rng) -> List<Pair> {
  var cells = List.filled_by(16, i => i)
  rng.shuffle(edit cells)
  noise = 10_000 + rng.below(60_000)
  cells[..count].map(cell => {
    limit = if rng.below(5) == 0 { 200_000 } else { noise }
    dx = Millimeters.units(rng.below(2 * limit) - limit)
    dy = Millimeters.units(rng.below(2 * limit) - limit)
    mark(Millimeters(cell % 4 * 230), Millimeters(cell / 4 * 160), dx, dy)
  })
}

// Marks for the other modules' tests.
import ./geometry { Coordinate, Millimeters, Position }
import ./marks { Pair }

pub fn at(x: Coordinate, y: Coordinate) -> Position { Position { x, y } }

// A mark whose reference is at (x, y), and which landed (dx, dy) from there.
pub fn mark(x: Coordinate, y: Coordinate, dx: Millimeters = 0, dy: Millimeters = 0) -> Pair {
  Pair { label: "{x} {y}", reference: at(x, y), scanned: at(x + dx, y + dy) }
}

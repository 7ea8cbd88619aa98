// Dragging across the page folds it, so as to bring the square that was pressed to the pointer.
import ./grid { Crease, Direction, Line, PageSize, Square }

// A tap near the edge of a square may slip a little past it, and is still a tap.
const slack = 0.7

// x and y are where the pointer is, in squares from the grid's top left corner. There's no fold
// while it's over the square that was pressed, or off the paper, which is how a drag is called off.
pub fn crease_for(from: Square, x: F64, y: F64, size: PageSize) -> Crease? {
  if not has_left(from, x, y) { return none }
  middle = F64(size) / 2.0
  if max((x - middle).abs(), (y - middle).abs()) > 0.6 * F64(size) { return none }
  (across, down) = (x - F64(from.column) - 0.5, y - F64(from.row) - 0.5)
  (direction, halfway) = if across.abs() >= down.abs() {
    (Direction.vertical, x - across / 2.0)
  } else {
    (Direction.horizontal, y - down / 2.0)
  }

  crease = Crease { direction, line: try Line.of(try halfway.round().to_int()) }
  if crease.fits(size) { crease } else { none }
}

pub fn has_left(from: Square, x: F64, y: F64) -> Bool {
  max((x - F64(from.column) - 0.5).abs(), (y - F64(from.row) - 0.5).abs()) > slack
}

// The geometry of a page: its squares, and the grid lines that it can be folded along.

// On a phone, the squares of a larger page would be too small to tap.
pub const max_size = 12

// How many squares a page has along each side.
pub type PageSize = Int where 2 <= it <= max_size

// Columns and rows are counted from 0, starting at the top left.
pub type Position = Int where 0 <= it < max_size
pub data Square { column: Position, row: Position }

// Line n has n columns to its left, or n rows above it.
pub type Line = Int where 1 <= it < max_size
pub type Direction = vertical | horizontal
pub data Crease { direction: Direction, line: Line }

pub fn Square.fits(self, size: PageSize) -> Bool { @column < size and @row < size }

pub fn Square.shifted(self, across: Int, down: Int) -> Square? {
  Square { column: try Position.of(@column + across), row: try Position.of(@row + down) }
}

pub fn Crease.fits(self, size: PageSize) -> Bool { @line < size }

// Two squares touch in a fold if they're straight across the crease from each other, and the crease
// is halfway between their centers. Lengths are doubled here, to keep the centers whole numbers.
pub spec fn touch(a: Square, b: Square, crease: Crease) -> Bool {
  match crease.direction {
    :vertical => a.row == b.row and (2 * a.column + 1) + (2 * b.column + 1) == 4 * crease.line
    :horizontal => a.column == b.column and (2 * a.row + 1) + (2 * b.row + 1) == 4 * crease.line
  }
}

// Returns none if the square hangs over the edge of the folded page, and so touches nothing.
pub fn Crease.mirror(self, square: Square, size: PageSize) -> Square? {
  claim every other: Square {
    (result == other) == (other.fits(size) and touch(square, other, self))
  }

  opposite = match @direction {
    :vertical => Square { ..square, column: try Position.of(2 * @line - 1 - square.column) }
    :horizontal => Square { ..square, row: try Position.of(2 * @line - 1 - square.row) }
  }

  if opposite.fits(size) { opposite } else { none }
}

// Every square of a page, in reading order.
pub fn squares(size: PageSize) -> List<Square> {
  claim every square: Square { result.has(square) == square.fits(size) }
  claim result.all_distinct(square => square)

  var found = List<Square>()
  for row in 0..size {
    // The rows above this one are done.
    invariant every square: Square {
      found.has(square) == (square.row < row and square.column < size)
    }

    for column in 0..size {
      invariant every square: Square {
        found.has(square)
          == ((square.row < row and square.column < size)
            or (square.row == row and square.column < column))
      }

      found.push(Square { column, row })
    }
  }

  found
}

pub fn creases(size: PageSize) -> List<Crease> {
  claim every crease: Crease { result.has(crease) == (crease.line < size) }

  var found = List<Crease>()
  for direction in Direction.all {
    for line in 1..size { found.push(Crease { direction, line }) }
  }

  found
}

// A sheet of paper, and what each move does to the ink on it.
import ./grid { Crease, PageSize, Square, touch }

// A mark's wetness is the number of moves for which it can still print. At 0 it's dry.
pub const max_wetness = 6
pub type Wetness = Int where 0 <= it <= max_wetness
pub type Freshness = Int where 1 <= it <= max_wetness

pub type Move = ink(Square) | fold(Crease)

pub fn Move.fits(self, size: PageSize) -> Bool {
  match self {
    :ink(square) => square.fits(size)
    :fold(crease) => crease.fits(size)
  }
}

// `fresh` is the wetness of a mark that has just left the quill. A blank square holds none.
pub type Sheet {
  pub readonly size: PageSize,
  pub readonly fresh: Freshness,
  rows: List<List<Wetness?>>,
}
  claim @rows.size == @size and every row in @rows { row.size == @size }

pub fn Sheet.new(size: PageSize, fresh: Freshness) -> Sheet {
  claim result.size == size and result.fresh == fresh
  claim every square: Square { not result.has_ink(square) }

  Sheet { size, fresh, rows: List.filled(size, List<Wetness?>.filled(size, none)) }
}

pub fn Sheet.mark(self, square: Square) -> Wetness? {
  if square.fits(@size) { @rows[square.row][square.column] } else { none }
}

pub fn Sheet.has_ink(self, square: Square) -> Bool { @mark(square) is not none }

// This is 0 for a blank square, as well as for a dry one.
pub fn Sheet.wetness(self, square: Square) -> Wetness { @mark(square) else 0 }

pub fn Sheet.inked_squares(self) -> List<Square> {
  claim every square: Square { result.has(square) == @has_ink(square) }
  claim result.all_distinct(square => square)

  grid.squares(@size).filter(square => @has_ink(square))
}

// Whether this has ink wherever the other sheet does.
pub fn Sheet.has_ink_of(self, other: Sheet) -> Bool {
  claim result == every square: Square {
    if other.has_ink(square) { @has_ink(square) }
  }

  other.inked_squares().all(square => @has_ink(square))
}

pub fn Sheet.after(self, move: Move) -> Sheet {
  claim result.size == @size and result.fresh == @fresh
  claim if move is :ink(square) { identical(result, @inked(square)) }
  claim if move is :fold(crease) { identical(result, @folded(crease)) }

  // No move removes ink.
  claim every square: Square {
    if @has_ink(square) { result.has_ink(square) }
  }

  // Once a page has dried, no fold can spoil it.
  claim if move is :fold(_) and every square: Square { @wetness(square) == 0 } {
    every square: Square { result.has_ink(square) == @has_ink(square) }
  }

  match move {
    :ink(square) => @inked(square)
    :fold(crease) => @folded(crease)
  }
}

fn Sheet.inked(self, target: Square) -> Sheet {
  claim result.size == @size and result.fresh == @fresh
  claim if target.fits(@size) { result.mark(target) == @fresh }

  // Everywhere else, no ink comes or goes, and the ink that's there is one move drier.
  claim every square: Square {
    if square != target {
      result.has_ink(square) == @has_ink(square)
        and result.wetness(square) == max(@wetness(square) - 1, 0)
    }
  }

  @redrawn(square => if square == target { @fresh } else { dried(@mark(square)) })
}

fn Sheet.folded(self, crease: Crease) -> Sheet {
  claim result.size == @size and result.fresh == @fresh

  // Of two squares that touch, each has ink afterward only if it had ink or the other was wet. Both
  // are left with the wetness of the wetter one, less one for the move.
  claim every a: Square {
    every b: Square {
      if a.fits(@size) and b.fits(@size) and touch(a, b, crease) {
        result.has_ink(a) == (@has_ink(a) or @wetness(b) > 0)
          and result.wetness(a) == max(max(@wetness(a), @wetness(b)) - 1, 0)
      }
    }
  }

  // A square that touches no other only dries.
  claim every a: Square {
    if not any b: Square { b.fits(@size) and touch(a, b, crease) } {
      result.has_ink(a) == @has_ink(a) and result.wetness(a) == max(@wetness(a) - 1, 0)
    }
  }

  @redrawn(square => dried(@pressed(square, crease)))
}

// The mark that a square holds while the page is pressed shut.
fn Sheet.pressed(self, square: Square, crease: Crease) -> Wetness? {
  opposite = crease.mirror(square, @size) else return @mark(square)
  if @wetness(opposite) > @wetness(square) { @mark(opposite) } else { @mark(square) }
}

fn dried(mark: Wetness?) -> Wetness? { max((try mark) - 1, 0) }

fn Sheet.redrawn(self, mark_at: fn(Square) -> Wetness?) -> Sheet {
  rows =
    List.filled_by(@size, row => List.filled_by(@size, column => mark_at(Square { column, row })))
  Sheet { size: @size, fresh: @fresh, rows }
}

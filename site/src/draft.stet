// The moves that have been made on a page. What the page looks like follows from them.
import ./grid { Crease, PageSize, Square }
import ./sheet { Freshness, Move, Sheet }

pub data Draft { size: PageSize, fresh: Freshness, moves: List<Move> = [] }

// The sheet after the first `count` moves. It starts blank, and each move is made on what the one
// before it left.
pub spec fn Draft.stage(self, count: Int) -> Sheet {
  require 0 <= count <= @moves.size
  claim result.size == @size and result.fresh == @fresh

  if count == 0 { Sheet(@size, @fresh) } else { @stage(count - 1).after(@moves[count - 1]) }
}

// Whether this is how a later draft began, on the same paper.
pub spec fn Draft.leads_to(self, later: Draft) -> Bool {
  @size == later.size and @fresh == later.fresh and @moves.is_prefix_of(later.moves)
}

// Whether the page has a button for each of the moves.
pub spec fn Draft.is_playable(self) -> Bool {
  every move in @moves { move.fits(@size) }
}

pub fn Draft.sheet(self) -> Sheet {
  claim result.size == @size and result.fresh == @fresh
  claim identical(result, @stage(@moves.size))

  var paper = Sheet(@size, @fresh)
  for move in @moves { paper = paper.after(move) }
  paper
}

// The blank sheet, and then the sheet after each move.
pub fn Draft.stages(self) -> List<Sheet> {
  claim result.size == @moves.size + 1
  claim every count, paper in result { identical(paper, @stage(count)) }

  var found: List<Sheet> = [Sheet(@size, @fresh)]
  for at, move in @moves { found.push(found[at].after(move)) }
  found
}

// Each line that has been folded, once.
pub fn Draft.creases(self) -> List<Crease> {
  claim every crease: Crease {
    result.has(crease) == (crease.line < @size and @moves.has(:fold(crease)))
  }

  grid.creases(@size).filter(crease => @moves.has(:fold(crease)))
}

// The draft as it stood after `count` moves.
pub fn Draft.rewound(self, count: Size) -> Draft {
  claim result.leads_to(self) and result.moves.size == min(count, @moves.size)
  claim identical(result.stage(result.moves.size), @stage(result.moves.size))

  var earlier = self
  earlier.moves.truncate(count)
  earlier
}

// The draft with one more move for each of these squares, which inks it.
pub fn Draft.with_ink_on(self, squares: [Square]) -> Draft {
  claim @leads_to(result) and result.moves.size == @moves.size + squares.size
  claim every square: Square {
    result.sheet().has_ink(square)
      == (@sheet().has_ink(square) or (squares.has(square) and square.fits(@size)))
  }

  var later = self
  for square in squares { later.moves.push(:ink(square)) }
  later
}

// How many moves two drafts make before they first differ.
pub fn Draft.moves_in_common(self, other: Draft) -> Size {
  claim result <= min(@moves.size, other.moves.size) and @moves[..result] == other.moves[..result]
  claim result == min(@moves.size, other.moves.size) or @moves[result] != other.moves[result]

  most = min(@moves.size, other.moves.size)
  for at in 0..most {
    if @moves[at] != other.moves[at] { return at }
  }

  most
}

// Taking moves back leaves the sheet just as it was, wetness and all.
pub proof fn the_past_stays(earlier: Draft, later: Draft, count: Int) {
  require earlier.leads_to(later) and 0 <= count <= earlier.moves.size
  claim identical(earlier.stage(count), later.stage(count))

  if count > 0 { the_past_stays(earlier, later, count - 1) }
}

// No run of moves removes ink.
pub proof fn ink_stays(draft: Draft, from: Int, to: Int) {
  require 0 <= from <= to <= draft.moves.size
  claim every square: Square {
    if draft.stage(from).has_ink(square) { draft.stage(to).has_ink(square) }
  }

  if from < to { ink_stays(draft, from, to - 1) }
}

// The moves that have been made on a page. What the page looks like follows from them.
import ./grid { Crease, PageSize }
import ./sheet { Freshness, Move, Sheet }

pub data Draft { size: PageSize, fresh: Freshness, moves: List<Move> = [] }

pub fn Draft.sheet(self) -> Sheet {
  claim result.size == @size and result.fresh == @fresh

  var paper = Sheet(@size, @fresh)
  for move in @moves { paper = paper.after(move) }
  paper
}

// The blank sheet, and then the sheet after each move.
pub fn Draft.stages(self) -> List<Sheet> {
  var found: List<Sheet> = [Sheet(@size, @fresh)]
  for at, move in @moves { found.push(found[at].after(move)) }
  found
}

// Each line that has been folded, once.
pub fn Draft.creases(self) -> List<Crease> {
  grid.creases(@size).filter(crease => @moves.has(:fold(crease)))
}

// The draft as it stood after `count` moves.
pub fn Draft.rewound(self, count: Size) -> Draft {
  var earlier = self
  earlier.moves.truncate(count)
  earlier
}

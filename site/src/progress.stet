// The fewest moves in which the player has finished each folio.
import json { Json }
import ./book { Folio }

// The keys are the folios' names, so that the book can be reordered without mixing up the scores.
pub data Progress { fewest_moves: Map<Text, Int> = Map() }
Progress is Json

pub fn Progress.best(self, folio: Folio) -> Int? { @fewest_moves.get(folio.name) }

pub fn Progress.record(edit self, folio: Folio, moves: Int) {
  claim @best(folio) == min(moves, old @best(folio) else moves)
  claim every other: Folio { other == folio or @best(other) == old @best(other) }

  @fewest_moves[folio.name] = min(moves, @best(folio) else moves)
}

pub fn Progress.is_gilded(self, folio: Folio) -> Bool {
  claim result == (@best(folio) is some(moves) and moves <= folio.puzzle().solution.moves.size)

  @best(folio) is some(moves) and folio.puzzle().earns_gold(moves)
}

// Where someone who comes back to the book carries on.
pub fn Progress.bookmark(self) -> Folio {
  Folio.all.first_where(folio => @best(folio) is none) else Folio.all[0]
}

// The fewest moves in which the player has finished each folio.
import json { Json }
import ./book { Folio }
import ./draft { Draft }

// The keys are the folios' names, so that the book can be reordered without mixing up the scores.
pub type Progress { fewest_moves: Map<Text, Int> = Map() }
  // No score is ever lost, or replaced by a worse one.
  claim every method {
    every folio: Folio {
      if (old self).best(folio) is some(was) { @best(folio) is some(now) and now <= was }
    }
  }

pub Progress is Json

pub fn Progress.new() -> Progress {
  claim every folio: Folio { result.best(folio) is none }

  Progress {}
}

pub fn Progress.best(self, folio: Folio) -> Int? { @fewest_moves.get(folio.name) }

// This judges the draft for itself, so that no caller can get a score for a page that isn't
// finished.
pub fn Progress.record(edit self, folio: Folio, draft: Draft) {
  spec is_finished = folio.puzzle().is_finished_by(draft)
  claim if not is_finished { identical(self, old self) }
  claim if is_finished {
    @best(folio) == min(draft.moves.size, old @best(folio) else draft.moves.size)
  }

  claim every other: Folio { other == folio or @best(other) == old @best(other) }

  if not folio.puzzle().is_finished_by(draft) { return }
  @take_in(folio, draft.moves.size)
}

// Keeps the better of what's known and what has been found, such as a score that another tab saved.
pub fn Progress.take_in(edit self, folio: Folio, moves: Int) {
  claim @best(folio) == min(moves, old @best(folio) else moves)
  claim every other: Folio { other == folio or @best(other) == old @best(other) }

  @fewest_moves[folio.name] = min(moves, @best(folio) else moves)
}

pub fn Progress.is_gilded(self, folio: Folio) -> Bool {
  claim result == (@best(folio) is some(moves) and moves <= folio.puzzle().solution.moves.size)

  @best(folio) is some(moves) and folio.puzzle().earns_gold(moves)
}

// Where someone who comes back to the book carries on.
pub fn Progress.bookmark(self) -> Folio {
  // That's the first page that they haven't finished, or else the very first.
  claim if @best(result) is none {
    every folio: Folio {
      if Int(folio) < Int(result) { @best(folio) is not none }
    }
  } else {
    Int(result) == 0 and every folio: Folio { @best(folio) is not none }
  }

  Folio.all.first_where(folio => @best(folio) is none) else Folio.all[0]
}

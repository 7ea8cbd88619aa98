// Striking out one move.
import ./draft { Draft }
import ./puzzle { Puzzle }

// The draft that playing all but the move at `at` would have made. `puzzle` is none for the blank
// page. A finished page takes no more moves, so any that would come after a finish go too.
pub fn without(draft: Draft, at: Size, puzzle: Puzzle?) -> Draft {
  require at < draft.moves.size

  var others = draft
  others.moves.remove(at)
  chosen = puzzle else return others
  finish = others.stages().find_where(stage => chosen.verdict(stage) == :finished)
  others.rewound(finish else others.moves.size)
}

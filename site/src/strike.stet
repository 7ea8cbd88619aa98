// Striking out one move.
import ./draft { Draft }
import ./kept
import ./notation
import ./puzzle { Puzzle }

// The draft that playing all but the move at `at` would have made. `puzzle` is none for the blank
// page. A finished page takes no more moves, so any that would come after a finish go too.
pub fn without(draft: Draft, at: Size, puzzle: Puzzle?) -> Draft {
  require at < draft.moves.size

  // On the same paper, it has the other moves in their order, and leaves some out only at a finish.
  claim result.size == draft.size and result.fresh == draft.fresh
  claim result.moves.is_prefix_of(draft.moves[..at] + draft.moves[at + 1..])
  claim result.moves.size == draft.moves.size - 1
    or (puzzle is some(chosen) and chosen.verdict(result.sheet()) == :finished)

  // No move comes after a finish.
  claim if puzzle is some(chosen) {
    every count in 0..result.moves.size { chosen.verdict(result.stage(count)) != :finished }
  }

  var others = draft
  others.moves.remove(at)
  chosen = puzzle else return others
  finish = others.stages().find_where(stage => chosen.verdict(stage) == :finished)
  others.rewound(finish else others.moves.size)
}

// Striking out never leaves moves that a reload would throw away, unless they finish the page.
pub proof fn the_rest_is_kept(puzzle: Puzzle, draft: Draft, at: Size) {
  require at < draft.moves.size and draft.is_playable() and puzzle.start().leads_to(draft)

  spec rest = without(draft, at, puzzle)
  claim puzzle.is_finished_by(rest) or kept.reopened(puzzle, notation.write(rest)) == rest
}

// Which of a puzzle's moves are kept, and what it opens with.
import ./draft { Draft }
import ./notation
import ./puzzle { Puzzle }

// It has a move, its moves are on the puzzle's own paper, and none of them reaches a finish. It may
// be blotted.
pub fn is_half_played(puzzle: Puzzle, draft: Draft) -> Bool {
  claim result
    == (not draft.moves.is_empty()
      and draft.size == puzzle.solution.size
      and draft.fresh == puzzle.solution.fresh
      and draft.is_playable()
      and every count in 0..=draft.moves.size { puzzle.verdict(draft.stage(count)) != :finished })

  not draft.moves.is_empty()
    and draft.rewound(0) == puzzle.start()
    and draft.moves.all(move => move.fits(draft.size))
    and draft.stages().all(stage => puzzle.verdict(stage) != :finished)
}

// The text may have been changed by hand. Unless it's a half-played draft, the puzzle opens clean.
pub fn reopened(puzzle: Puzzle, text: Str) -> Draft {
  claim never panics
  claim if notation.read(text) is some(draft) and is_half_played(puzzle, draft) {
    result == draft
  } else {
    result == puzzle.start()
  }

  // Whatever was kept, the puzzle opens on its own paper, and with something left to do.
  claim puzzle.start().leads_to(result) and result.is_playable()
  claim if puzzle.par() > 0 { not puzzle.is_finished_by(result) }

  if notation.read(text) is some(draft) and is_half_played(puzzle, draft) { return draft }
  puzzle.start()
}

// Which moves are kept, and what a puzzle opens with.
import ./draft { Draft }
import ./notation
import ./puzzle { Puzzle }

pub const most_dares = 10

// Of two dares, the one whose moves changed later has the higher turn.
pub data KeptDare { name: Text, turn: Size }

// It has a move, its moves are on the puzzle's own paper, and none of them reaches a finish. It may
// be blotted.
pub fn is_half_played(puzzle: Puzzle, draft: Draft) -> Bool {
  claim result
    == (not draft.moves.is_empty()
      and draft.size == puzzle.solution.size
      and draft.fresh == puzzle.solution.fresh
      and draft.is_playable()
      and every count in 0..=draft.moves.size { puzzle.verdict(draft.stage(count)) != :finished })

  not draft.moves.is_empty()
    and draft.rewound(0) == puzzle.start()
    and draft.moves.all(move => move.fits(draft.size))
    and draft.stages().all(stage => puzzle.verdict(stage) != :finished)
}

// The text may have been changed by hand. Unless it's a half-played draft, the puzzle opens clean.
pub fn reopened(puzzle: Puzzle, text: Str) -> Draft {
  claim never panics
  claim if notation.read(text) is some(draft) and is_half_played(puzzle, draft) {
    result == draft
  } else {
    result == puzzle.start()
  }

  // Whatever was kept, the puzzle opens on its own paper, and with something left to do.
  claim puzzle.start().leads_to(result) and result.is_playable()
  claim if puzzle.par() > 0 { not puzzle.is_finished_by(result) }

  if notation.read(text) is some(draft) and is_half_played(puzzle, draft) { return draft }
  puzzle.start()
}

// A kept page comes back with the same paper and moves, and so with every mark as wet as it was.
pub proof fn comes_back(puzzle: Puzzle, draft: Draft) {
  claim if is_half_played(puzzle, draft) { reopened(puzzle, notation.write(draft)) == draft }
}

// Which of the other half-played dares make way for the one that has just been played.
pub fn dares_to_drop(others: [KeptDare]) -> List<KeptDare> {
  // Nine of them stay, or all if there are fewer.
  claim others.size - result.size == min(others.size, 9)

  // None goes while an older one stays.
  claim every dropped in result {
    others.has(dropped)
      and every other in others { result.has(other) or dropped.turn <= other.turn }
  }

  var oldest = others.sorted_by(dare => dare.turn)
  oldest.truncate(max(others.size + 1 - most_dares, 0))
  oldest
}

import ./book { Folio }
import ./helpers { fold_x, fold_y, ink, written }

fn wreath_hint(take moves: List<Move>) -> Hint {
  puzzle = Folio.wreath.puzzle()
  for_draft(puzzle, Draft { ..puzzle.start(), moves })
}

expect wreath_hint([]) == :play(ink(2, 0))

// This isn't the scribe's own corner, but it does as well.
expect wreath_hint([ink(5, 3), ink(4, 4), ink(3, 5), fold_y(3)]) == :play(fold_x(3))

// The fold came too early, and the last move is a blot.
expect wreath_hint([ink(5, 3), ink(4, 4), fold_y(3), ink(0, 0)]) == :go_back(2)

fn expect_hints_to_finish(puzzle: Puzzle, take start: Draft) {
  var draft = start
  if for_draft(puzzle, draft) is :go_back(kept) { draft = draft.rewound(kept) }
  while puzzle.verdict(draft.sheet()) != :finished {
    :play(move) = for_draft(puzzle, draft) else panic("the hints turned back on themselves")
    draft.moves.push(move)
  }

  expect draft.moves.size <= puzzle.par()
}

test "from any first square of any page, the hints finish in par" {
  set_time_limit(120s)
  puzzle = each(Folio.all).puzzle()
  for square in puzzle.pattern.inked_squares() {
    expect_hints_to_finish(puzzle, Draft { ..puzzle.start(), moves: [:ink(square)] })
  }
}

test "after any moves at all, the hints finish in par" (folio: Folio, kept: u8, moves: List<Move>) {
  set_time_limit(120s)
  puzzle = folio.puzzle()
  var draft = puzzle.solution.rewound(Int(kept) % puzzle.par())
  draft.moves.extend(moves.filter(move => move.fits(draft.size)))
  if puzzle.verdict(draft.sheet()) != :finished { expect_hints_to_finish(puzzle, draft) }
}

test "the hints finish a dare on which some ink has to be left to dry" {
  expect_hints_to_finish(Puzzle(written("7-5-b7-c5-x1-x5-b2-g7-y4")), written("7-5-b7-c5-x1-b7"))
}

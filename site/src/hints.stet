// The scribe's advice, which leads to a finish in par from wherever the player has got to.
import ./draft { Draft }
import ./places { Place }
import ./puzzle { Puzzle }
import ./sheet { Move }
import ./solver

// The page doesn't respond while it searches, and a dare can be of any length, so its hints get
// only this many steps. The book's pages are short enough to search to the end.
const effort_for_a_dare = 1_000_000

// `go_back` has the number of moves to keep.
pub type Hint = play(Move) | go_back(Size)

// There's no hint for the blank page, or for one that's finished.
pub fn for_draft(place: Place, draft: Draft) -> Hint? {
  puzzle = try place.puzzle()
  if puzzle.verdict(draft.sheet()) == :finished { return none }
  var effort = if place is :folio(_) { Int.max_value() } else { effort_for_a_dare }
  for kept in reverse 0..=min(draft.moves.size, puzzle.par() - 1) {
    move = next_move(puzzle, draft.rewound(kept), edit effort) else continue
    return if kept == draft.moves.size { :play(move) } else { :go_back(kept) }
  }

  panic("the solution always starts from a blank page")
}

fn next_move(puzzle: Puzzle, draft: Draft, edit effort: Int) -> Move? {
  made = draft.moves.size
  if draft == puzzle.solution.rewound(made) { return puzzle.solution.moves[made] }
  outcome = solver.shortest_finish(puzzle, draft.sheet(), puzzle.par() - made, edit effort)
  if outcome is :found(moves) { moves.first() } else { none }
}

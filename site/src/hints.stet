// The scribe's advice, which leads to a finish in par from wherever the player has got to.
import ./book
import ./commissions
import ./draft { Draft }
import ./places { Place }
import ./puzzle { Puzzle }
import ./sheet { Move }
import ./solver

// The page doesn't respond while it searches, and a dare can be of any length, so its hints get
// only this many steps. The book's pages and the commissions are short enough to search to the end.
const effort_for_a_dare = 1_000_000

// The last two have the number of moves to keep. `go_back` says that par is lost, and `stumped`
// that the search gave up before it could tell.
pub type Hint = play(Move) | go_back(Size) | stumped(Size)

spec fn makes_par(puzzle: Puzzle, way: Draft) -> Bool {
  puzzle.verdict(way.sheet()) == :finished and way.moves.size <= puzzle.par()
}

// The player can see this from the tally: there's no blot, and a move is left for each gap.
spec fn is_plainly_on_course(puzzle: Puzzle, draft: Draft) -> Bool {
  puzzle.verdict(draft.sheet()) == :unfinished
    and draft.moves.size + puzzle.gaps(draft.sheet()).size <= puzzle.par()
}

// A hint's move is the next of some finish in par. If it goes back instead, it takes back at least
// one move, and par can be made from there. It never takes back a move of the scribe's own
// solution, or one that left the player plainly on course.
spec fn Hint.is_good(self, puzzle: Puzzle, draft: Draft) -> Bool {
  match self {
    :play(move) => any way: Draft {
      makes_par(puzzle, way) and draft.leads_to(way) and way.moves.get(draft.moves.size) == move
    }
    :go_back(kept) | :stumped(kept) => kept < draft.moves.size
      and (any way: Draft { makes_par(puzzle, way) and draft.rewound(kept).leads_to(way) })
      and not draft.rewound(kept + 1).leads_to(puzzle.solution)
      and every count: Size {
        if kept < count <= draft.moves.size {
          not is_plainly_on_course(puzzle, draft.rewound(count))
        }
      }
  }
}

// There's no hint for the blank page, or for one that's finished.
pub fn for_draft(place: Place, draft: Draft) -> Hint? {
  require place.puzzle() is not some(puzzle) or puzzle.start() == draft.rewound(0)
  claim if place.puzzle() is some(puzzle) and not puzzle.is_finished_by(draft) {
    result is some(hint) and hint.is_good(puzzle, draft)
  } else {
    result is none
  }

  // It holds out no hope to someone who has blotted the page, or has no moves left.
  claim if result is some(:stumped(_)) and place.puzzle() is some(puzzle) {
    puzzle.verdict(draft.sheet()) == :unfinished and draft.moves.size < puzzle.par()
  }

  // Only the search, or a misspelled solution, could panic.
  claim never panics except [
    book.Folio.puzzle, commissions.puzzle_for,
    solver.shortest_finish, solver.Search.deepen, solver.Search.play_from, solver.Search.most_reach,
    solver.Search.growth, solver.Search.new_drop, solver.Search.fold_drops, solver.Search.cover,
    solver.Search.place, prelude.Slice.sum, "deep recursion",
  ]

  puzzle = try place.puzzle()
  if puzzle.is_finished_by(draft) { return none }
  effort = if place is :dare(_) { effort_for_a_dare } else { Int.max_value() }
  Route { kept, way, is_in_doubt } = best_route(puzzle, draft, effort)
  if kept == draft.moves.size { return :play(way.moves[kept]) }
  if is_in_doubt { :stumped(kept) } else { :go_back(kept) }
}

// `way` is a finish in par that begins with `kept` of the player's moves. If `is_in_doubt`, there
// may be one that keeps them all.
data Route { kept: Size, way: Draft, is_in_doubt: Bool }

fn best_route(puzzle: Puzzle, draft: Draft, most_effort: Int) -> Route {
  proved require puzzle.start() == draft.rewound(0)
  claim makes_par(puzzle, result.way) and draft.rewound(result.kept).leads_to(result.way)
  claim result.kept <= draft.moves.size
  claim result.kept == draft.moves.size
    or not draft.rewound(result.kept + 1).leads_to(puzzle.solution)
  claim every count: Size {
    if result.kept < count <= draft.moves.size {
      not is_plainly_on_course(puzzle, draft.rewound(count))
    }
  }

  claim if result.is_in_doubt {
    puzzle.verdict(draft.sheet()) == :unfinished and draft.moves.size < puzzle.par()
  }

  followed = draft.moves_in_common(puzzle.solution)
  var effort = most_effort, is_in_doubt = false
  for kept in reverse followed + 1..=min(draft.moves.size, puzzle.par() - 1) {
    start = draft.rewound(kept)
    paper = start.sheet()
    if puzzle.verdict(paper) != :unfinished { continue }
    outcome = solver.shortest_finish(puzzle, paper, puzzle.par() - kept, edit effort)
    if outcome is :found(finish) {
      way = Draft { ..start, moves: start.moves + finish }

      // The search isn't proved, so what it finds is played out by the rules before it's believed.
      if puzzle.is_finished_by(way) and puzzle.earns_gold(way.moves.size) {
        return Route { kept, way, is_in_doubt }
      }
    }

    // The search gives up on a long dare, but there may be time to do without folds.
    gaps = puzzle.gaps(paper)
    if puzzle.earns_gold(kept + gaps.size) {
      return Route { kept, way: start.with_ink_on(gaps), is_in_doubt }
    }

    if kept == draft.moves.size and outcome != :impossible { is_in_doubt = true }
  }

  Route { kept: followed, way: puzzle.solution, is_in_doubt }
}

import ./book { Folio }
import ./draft { Draft }
import ./helpers { Quarter, SmallMove, Third, can_finish, ink, on_small_page, written }

test "no page of the book can be finished in less than par" {
  set_time_limit(120s)
  puzzle = each(Folio.all).puzzle()
  var effort = 10_000_000
  expect shortest_finish(puzzle, puzzle.start().sheet(), puzzle.par() - 1, edit effort)
    == :impossible
}

test "a search that runs out of effort says so" {
  puzzle = Folio.carpet.puzzle()
  var effort = 1000
  expect shortest_finish(puzzle, puzzle.start().sheet(), puzzle.par(), edit effort) == :gave_up
}

test "a drop that only passes the time goes where it won't blot" {
  (solution, so_far) = each(
    ("5-4-d1-c5-d2-x4-y2-y2-x3", "5-4-d1-c5-d2"),
    ("7-4-f7-f2-y3-x5-y5-y1", "7-4-f7"),
    ("7-5-e4-c4-x3-x6-y1-y4-y5", "7-5-e4-c4-x3-c5"),
  )
  puzzle = Puzzle(written(solution))
  var draft = written(so_far), effort = 10_000_000
  :found(finish) = shortest_finish(puzzle, draft.sheet(), puzzle.par(), edit effort)
    else panic("there is a finish")
  draft.moves.extend(finish)
  expect puzzle.verdict(draft.sheet()) == :finished
}

test "the search finds a finish as short as trying every move does" (
  fresh: Third,
  first: (Quarter, Quarter),
  rest: [SmallMove; 5],
  made: Quarter,
) {
  set_time_limit(120s)
  moves = [ink(first.0, first.1)] + rest.map(on_small_page)
  puzzle = Puzzle(Draft { size: 4, fresh, moves })
  var draft = puzzle.solution.rewound(made)
  paper = draft.sheet()
  var effort = 10_000_000
  match shortest_finish(puzzle, paper, 4, edit effort) {
    :found(finish) => {
      draft.moves.extend(finish)
      expect puzzle.verdict(draft.sheet()) == :finished
      expect finish.is_empty() or not can_finish(puzzle, paper, finish.size - 1)
    }
    :impossible => expect not can_finish(puzzle, paper, 4)
    :gave_up => expect false
  }
}

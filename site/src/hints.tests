import random
import ./book { Folio }
import ./grid { PageSize }
import ./helpers {
  Quarter, SmallMove, Third, can_finish, fold_x, fold_y, ink, on_small_page, written,
}

fn wreath_hint(take moves: List<Move>) -> Hint? {
  for_draft(:folio(:wreath), Draft { ..Folio.wreath.puzzle().start(), moves })
}

expect wreath_hint([]) == Hint.play(ink(2, 0))

// This isn't the scribe's own corner, but it does as well.
expect wreath_hint([ink(5, 3), ink(4, 4), ink(3, 5), fold_y(3)]) == Hint.play(fold_x(3))

// The fold came too early, and the last move is a blot.
expect wreath_hint([ink(5, 3), ink(4, 4), fold_y(3), ink(0, 0)]) == Hint.go_back(2)

fn dare(solution: Str) -> Place { :dare(Puzzle(written(solution))) }

fn expect_hints_to_finish(place: Place, take start: Draft) {
  puzzle = place.puzzle() else panic("the blank page has no hints")
  var draft = start
  if for_draft(place, draft) is some(:go_back(kept) | :stumped(kept)) {
    draft = draft.rewound(kept)
  }

  while puzzle.verdict(draft.sheet()) != :finished {
    some(:play(move)) = for_draft(place, draft) else panic("the hints turned back on themselves")
    expect move.fits(draft.size)
    draft.moves.push(move)
  }

  expect draft.moves.size <= puzzle.par()
}

test "from any first square of any page, the hints finish in par" {
  set_time_limit(120s)
  folio = each(Folio.all)
  puzzle = folio.puzzle()
  for square in puzzle.pattern.inked_squares() {
    expect_hints_to_finish(:folio(folio), Draft { ..puzzle.start(), moves: [:ink(square)] })
  }
}

test "after any moves at all, the hints finish in par" (folio: Folio, kept: u8, moves: List<Move>) {
  set_time_limit(120s)
  puzzle = folio.puzzle()
  var draft = puzzle.solution.rewound(Int(kept) % puzzle.par())
  draft.moves.extend(moves.filter(move => move.fits(draft.size)))
  if puzzle.verdict(draft.sheet()) != :finished { expect_hints_to_finish(:folio(folio), draft) }
}

test "the hints finish a dare on which some ink has to be left to dry" {
  expect_hints_to_finish(dare("7-5-b7-c5-x1-x5-b2-g7-y4"), written("7-5-b7-c5-x1-b7"))
}

// The same move on a page that has been turned over, from left to right.
fn flipped(move: Move, size: PageSize) -> Move {
  match move {
    :ink(square) => ink(size - 1 - square.column, square.row)
    :fold(crease) if crease.direction == :vertical => fold_x(size - crease.line)
    :fold(_) => move
  }
}

// These moves are known to make par without asking the search, and they aren't the scribe's own.
test "a hint keeps every move of a solution's mirror image, and takes back just a blot" {
  set_time_limit(120s)
  folio = each(Folio.all.filter(it => it != :tulip and it != :fish))  // Those aren't symmetrical.
  puzzle = folio.puzzle()
  size = puzzle.solution.size
  way = Draft { ..puzzle.start(), moves: puzzle.solution.moves.map(move => flipped(move, size)) }
  expect puzzle.verdict(way.sheet()) == :finished and for_draft(:folio(folio), way) is none
  outside = grid.squares(size).first_where(square => not puzzle.wants(square)) else panic("full")
  for made in 0..puzzle.par() {
    var draft = way.rewound(made)
    expect for_draft(:folio(folio), draft) is some(:play(_))
    draft.moves.push(:ink(outside))
    expect for_draft(:folio(folio), draft) == Hint.go_back(made)
  }
}

// On the last two pages, it takes over a million steps to see that the slip has lost par.
test "a hint keeps a good first move, however long it takes to rule out the second" {
  set_time_limit(120s)
  (folio, way, slip) = each(
    (Folio.daisies, "8-4-h2-h7-g1-f7-x4-y3-y4", fold_x(4)),
    (Folio.knot, "8-4-e6-c1-x3-x4-y4-c2-a3-x4-y3-y4", ink(4, 2)),
    (Folio.cross, "10-4-d3-e1-x5-y2-y5-b4-a5-x2-x5-y5", ink(6, 2)),
  )
  expect folio.puzzle().verdict(written(way).sheet()) == :finished
  expect written(way).moves.size == folio.puzzle().par()
  var draft = written(way).rewound(1)
  draft.moves.push(slip)
  expect for_draft(:folio(folio), draft) == Hint.go_back(1)
}

expect for_draft(:blank, written("8-4-a1")) is none

test "on a small dare, a hint takes back just the moves that have lost par" (
  fresh: Third,
  first: (Quarter, Quarter),
  rest: [SmallMove; 4],
  tried: [SmallMove; 3],
) {
  set_time_limit(120s)
  moves = [ink(first.0, first.1)] + rest.map(on_small_page)
  puzzle = Puzzle(Draft { size: 4, fresh, moves })

  // The player starts on each square of the pattern, since most other starts are blots.
  for start in puzzle.pattern.inked_squares() {
    var draft = Draft { size: 4, fresh, moves: [:ink(start)] }, good = 0
    for move in tried {
      paper = draft.sheet()
      if puzzle.verdict(paper) == :finished { break }
      made = draft.moves.size
      if made < puzzle.par() and can_finish(puzzle, paper, puzzle.par() - made) {
        good = made
        expect for_draft(:dare(puzzle), draft) is some(:play(_))
      } else {
        expect for_draft(:dare(puzzle), draft) == Hint.go_back(good)
      }

      expect_hints_to_finish(:dare(puzzle), draft)
      draft.moves.push(on_small_page(move))
    }
  }
}

test "on any dare and after any moves, the hints finish in par" (
  made: Draft,
  kept: u8,
  moves: List<Move>,
) {
  set_time_limit(120s)
  fitting = Draft { ..made, moves: made.moves.filter(move => move.fits(made.size)) }
  some(:dare(puzzle)) = places.dare_from(fitting) else return
  var draft = puzzle.solution.rewound(Int(kept) % puzzle.par())
  draft.moves.extend(moves.filter(move => move.fits(draft.size)))
  if puzzle.verdict(draft.sheet()) != :finished { expect_hints_to_finish(:dare(puzzle), draft) }
}

test "a dare's hints search far enough to keep a good start on an ornament like the book's" {
  expect for_draft(dare(Folio.daisies.solution), written("8-4-h2")) is some(:play(_))
  expect for_draft(dare(Folio.carpet.solution), written("10-5-j1")) is some(:play(_))
}

test "on a dare that's too long to search, the hints go back to its maker's moves" {
  set_time_limit(120s)
  place = dare("12-6-a1-b2-c1-x3-x6-y3-y6-a2-b3-x3-x6-y3-y6-c2-x3-x6")
  draft = written("12-6-a1-c2-b2")
  expect for_draft(place, draft) == Hint.stumped(1)
  expect_hints_to_finish(place, draft)
}

test "a hint keeps a long dare's squares that were inked in another order" {
  place = dare("6-1-a1-b1-c1-d1-e1-f1-a3-c3-e3-b4-d4-f4-a6-c6")
  expect for_draft(place, written("6-1-b1")) is some(:play(_))

  squares = grid.squares(12).map(square => Move.ink(square))
  whole_page = Draft { size: 12, fresh: 1, moves: squares }
  backward = Draft { ..whole_page, moves: squares.reversed() }
  expect for_draft(:dare(Puzzle(whole_page)), backward.rewound(130)) is some(:play(_))
}

fn drawn_move(edit rng: random.Rng) -> Move {
  match rng.below(4) {
    0 => fold_x(2 + rng.below(5))
    1 => fold_y(2 + rng.below(5))
    else => ink(rng.below(8), rng.below(8))
  }
}

// Swapping two of the maker's moves often gives another finish, which is known without the search.
test "on a long dare, a hint never says that par is lost while it can still be made" {
  set_time_limit(120s)
  var rng = random.new(each(1..=10))
  moves = List.filled_by(each(10, 16), _ => drawn_move(edit rng))
  puzzle = Puzzle(Draft { size: 8, fresh: 4, moves })
  for at in 1..puzzle.par() {
    var way = copy puzzle.solution
    way.moves.swap(at - 1, at)
    if not puzzle.is_finished_by(way) { continue }
    expect for_draft(:dare(puzzle), way.rewound(at)) is not some(:go_back(_))
  }
}

test "from clean paper, a commission's hints give the solution that its own tests check" {
  place = Place.commission(commissions.first_day + each(0..371))
  solution = place.puzzle()?.solution else panic("it's a puzzle")
  for made, move in solution.moves {
    expect for_draft(place, solution.rewound(made)) == Hint.play(move)
  }
}

test "on a commission, a hint keeps the solution's mirror image, and finishes it in par" {
  set_time_limit(120s)
  day = commissions.first_day + each(0..31)
  solution = commissions.puzzle_for(day).solution
  way = Draft { ..solution, moves: solution.moves.map(move => flipped(move, solution.size)) }
  for made in 0..way.moves.size {
    expect for_draft(:commission(day), way.rewound(made)) is some(:play(_))
  }

  expect_hints_to_finish(:commission(day), way.rewound(1))
}

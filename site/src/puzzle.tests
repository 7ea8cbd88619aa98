import ./helpers { fold_x, fold_y, ink }

fn drafted(take moves: List<Move>) -> Draft { Draft { size: 4, fresh: 2, moves } }

fn corners() -> Puzzle { Puzzle(drafted([ink(0, 0), fold_x(2), fold_y(2)])) }

test "a page is finished when it matches the pattern, by any moves and however wet it is" {
  expect corners().verdict(drafted([]).sheet()) == :unfinished
  expect corners().verdict(drafted([ink(3, 3), fold_y(2)]).sheet()) == :unfinished
  expect corners().verdict(drafted([ink(3, 3), fold_y(2), fold_x(2)]).sheet()) == :finished
  expect corners().verdict(drafted([ink(0, 0), ink(3, 0), fold_y(2)]).sheet()) == :finished
}

test "a page that covers the pattern isn't finished if it has a blot" {
  paper = drafted([ink(1, 2), ink(0, 0), ink(3, 0), fold_y(2)]).sheet()
  expect corners().gaps(paper).is_empty()
  expect corners().blots(paper) == [Square { column: 1, row: 2 }]
  expect corners().verdict(paper) == :blotted
}

test "the clean moves are those before the first blot" {
  expect corners().clean_moves(drafted([])) == 0
  expect corners().clean_moves(drafted([ink(1, 1)])) == 0
  expect corners().clean_moves(drafted([ink(0, 0), fold_x(2)])) == 2
  expect corners().clean_moves(drafted([ink(0, 0), fold_x(1), fold_y(2), ink(3, 3)])) == 1
}

test "par leaves out idle moves at the end, but not those in the middle" {
  expect Puzzle(drafted([ink(0, 0), fold_x(2), fold_x(2), ink(0, 0)])).par() == 2
  expect Puzzle(drafted([ink(0, 0), fold_x(3), fold_x(2)])).par() == 3
  expect Puzzle(drafted([fold_x(2)])).par() == 0
}

test "a puzzle has its draft's pattern, and its solution finishes only on the last move" (
  draft: Draft,
) {
  puzzle = Puzzle(draft)
  expect puzzle.pattern.inked_squares() == draft.sheet().inked_squares()
  for at, stage in puzzle.solution.stages() {
    expect puzzle.verdict(stage) == if at == puzzle.par() { :finished } else { :unfinished }
  }
}

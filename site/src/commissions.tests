import codec
import sha256
import ./book { Folio }
import ./draft { Draft }
import ./grid { Square }
import ./solver

expect "{date_of(first_day)}" == "2027-01-01" and solutions.size == cycle

test "a date's commission never changes" {
  expect codec.hex(sha256.sha256(solutions.join(" ")))
    == "57fa2a70e8fb5c39b31a0f7186ab2796e9631356856288e24ce8182924d39dcf"
  expect notation.write(puzzle_for(first_day + 8).solution) == "10-5-d6-y5-a8-b7-x2-x5-y4-y5"
}

test "each commission has its weekday's paper and par, and is symmetric and full enough" {
  day = each(first_day + each(0..cycle), last_day)
  puzzle = puzzle_for(day)
  (size, par, squares) = (puzzle.pattern.size, puzzle.par(), puzzle.pattern.inked_squares())
  match date_of(day).weekday() {
    1 | 2 => expect size == 6 and 5 <= par <= 6
    3..=5 => expect size == 8 and 7 <= par <= 8
    else => expect size == 10 and 8 <= par <= 10
  }

  expect 3 <= puzzle.solution.fresh <= 5 and squares.size >= 2 * par
  expect squares.all(it => puzzle.wants(Square { ..it, column: size - 1 - it.column }))
    or squares.all(it => puzzle.wants(Square { ..it, row: size - 1 - it.row }))
}

test "no commission can be finished in less than par" {
  set_time_limit(120s)
  puzzle = puzzle_for(first_day + each(0..cycle))
  var effort = 10_000_000
  expect solver.shortest_finish(puzzle, puzzle.start().sheet(), puzzle.par() - 1, edit effort)
    == :impossible
}

// The squares that these moves would ink, if ink never dried.
fn ever_wet(draft: Draft) -> List<Square> {
  var inked = List<Square>()
  for move in draft.moves {
    match move {
      :ink(square) => inked.push(square)
      :fold(crease) => inked.extend(inked.filter_map(square => crease.mirror(square, draft.size)))
    }
  }

  inked
}

expect ever_wet(Folio.wreath.puzzle().solution).all(square => Folio.wreath.puzzle().wants(square))

test "each commission's solution would blot if ink never dried" {
  puzzle = puzzle_for(first_day + each(0..cycle))
  expect ever_wet(puzzle.solution).any(square => not puzzle.wants(square))
}

// Wherever it lies, and on whatever paper.
fn shape(puzzle: Puzzle) -> List<(Int, Int)> {
  squares = puzzle.pattern.inked_squares()
  squares.map(square => (square.column - squares[0].column, square.row - squares[0].row))
}

test "no pattern is one of the book's, or another commission's" {
  puzzles =
    Folio.all.map(folio => folio.puzzle()) + List.filled_by(cycle, at => puzzle_for(first_day + at))
  expect Set.of(puzzles.map(shape)).size == 18 + 371
}

test "a day's name gives that day back" {
  for day in first_day..first_day + 40_000 { expect day_named(name_of(day)) == day }
  expect day_named("day-9999-12-31") == last_day
}

test "a date has only one spelling" {
  date = each("2027-02-29", "2026-12-31", "2027-1-9", "2027-+1-09", "2027-01-09 ", "20270109", "")
  expect day_named("day-{date}") is none and day_named("2027-01-09") is none
}

expect title_of(first_day + 8) == "9 January 2027" and weekday_of(first_day + 8) == :saturday
expect title_of(first_day + 424) == "29 February 2028" and weekday_of(first_day + 424) == :tuesday

// Looks for the moves on each commission that make a hint search longest, and fails if one takes
// too long. Build it with `stet build`, and it takes about a minute.
import parallel
import /site/src/commissions { Day }
import /site/src/draft { Draft }
import /site/src/grid
import /site/src/notation
import /site/src/puzzle { Puzzle }
import /site/src/sheet { Move }
import /site/src/solver

// Chromium takes this many steps in about a fifth of a second.
pub const most_steps = 3_000_000

// How many drafts of each length are played further.
const breadth = 4

// A hint searches from these moves, and then from fewer and fewer, until it finds a finish.
pub data Attempt { draft: Draft, steps: Int }

fn main() -> u8 {
  days = List<Day>.filled_by(371, at => commissions.first_day + at)
  worst = parallel
    .map(days, day => (day, hardest(commissions.puzzle_for(day))))
    .sorted_by(((_, found)) => -found.steps)
  for (day, found) in worst[..5] {
    Console.print("{commissions.name_of(day)} {notation.write(found.draft)} {found.steps}")
  }

  if worst[0].1.steps > most_steps { 1 } else { 0 }
}

pub fn hardest(puzzle: Puzzle) -> Attempt {
  moves = puzzle.pattern.inked_squares().map(square => Move.ink(square))
    + grid.creases(puzzle.pattern.size).map(crease => Move.fold(crease))
  var worst = Attempt { draft: puzzle.start(), steps: 0 }
  var attempts: List<Attempt> = [worst]
  for made in 1..puzzle.par() {
    var longer = List<Attempt>()
    for before in attempts {
      for move in moves {
        draft = Draft { ..before.draft, moves: before.draft.moves + [move] }
        var left = Int.max_value()
        outcome = solver.shortest_finish(puzzle, draft.sheet(), puzzle.par() - made, edit left)
        earlier = if outcome is :found(_) { 0 } else { before.steps }
        longer.push(Attempt { draft, steps: Int.max_value() - left + earlier })
      }
    }

    attempts = longer.sorted_by(attempt => -attempt.steps)[..breadth]
    if attempts[0].steps > worst.steps { worst = attempts[0] }
  }

  worst
}

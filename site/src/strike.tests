import ./book { Folio }
import ./helpers { SmallMove, on_small_page, written }
import ./notation
import ./sheet { Move }

fn on_wreath(moves: Str, at: Size) -> Text {
  notation.write(without(written("6-4-{moves}"), at, Folio.wreath.puzzle()))
}

test on_wreath {
  "c1", 0                      => "6-4"
  "c1-a1-b2", 1                => "6-4-c1-b2"
  "c1-b2-c1", 0                => "6-4-b2-c1"
  "c1-b2-c1", 2                => "6-4-c1-b2"
  "a1-c1-b2-a3-x3-y3", 0       => "6-4-c1-b2-a3-x3-y3"
  "a1-c1-b2-a3-x3-y3-f6-x1", 0 => "6-4-c1-b2-a3-x3-y3"
}

// The model is a player, who makes one move at a time and can't make any on a finished page.
fn played(take page: Draft, moves: [Move], puzzle: Puzzle?) -> Draft {
  for move in moves {
    if puzzle is some(chosen) and chosen.is_finished_by(page) { break }
    page.moves.push(move)
  }

  page
}

// The pattern is made by some of the other moves, so that striking out often finishes the page.
test "striking out a move leaves what playing the others would have" (
  before: List<SmallMove>,
  struck: SmallMove,
  after: List<SmallMove>,
  in_pattern: u8,
) {
  clean = Draft { size: 4, fresh: 3 }
  others = (before + after).map(on_small_page)
  pattern = Puzzle(Draft { ..clean, moves: others[..min(Int(in_pattern) % 8, others.size)] })
  draft = Draft { ..clean, moves: (before + [struck] + after).map(on_small_page) }
  expect without(draft, before.size, none) == played(clean, others, none)
  expect without(draft, before.size, pattern) == played(clean, others, pattern)
}

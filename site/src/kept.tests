import ./book { Folio }
import ./helpers { SmallMove, on_small_page, written }

fn wreath_opens_with(text: Str) -> Text { notation.write(reopened(Folio.wreath.puzzle(), text)) }

test wreath_opens_with {
  "6-4-c1-b2-a3-x3"       => "6-4-c1-b2-a3-x3"
  "6-4-x3"                => "6-4-x3"
  "6-4-a1-c1-b2-a3-x3-y3" => "6-4-a1-c1-b2-a3-x3-y3"
  ""                      => "6-4"
  "6-4-c1-?"              => "6-4"
  "6-4-h8"                => "6-4"
  "8-4-c1"                => "6-4"
  "6-3-c1"                => "6-4"
  "6-4-c1-b2-a3-x3-y3"    => "6-4"
  "6-4-c1-b2-a3-x3-y3-a1" => "6-4"
}

test "a page that's left before its finish comes back with the same moves" (
  moves: List<SmallMove>,
) {
  puzzle = Puzzle(written("4-3-a1-x2"))
  var draft = puzzle.start()
  for move in moves {
    draft.moves.push(on_small_page(move))
    if puzzle.is_finished_by(draft) { return }
    expect reopened(puzzle, notation.write(draft)) == draft
  }
}

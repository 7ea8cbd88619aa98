// A draft as a line of text, such as "4-3-b1-a2-x2-y2". That's the page's size, the wetness of
// fresh ink, and then the moves: a square to ink, or the line x or y to fold along.
import ./draft { Draft }
import ./grid { Crease, Line, PageSize, Position, Square }
import ./sheet { Freshness, Move }

const column_letters = "abcdefghijkl"

pub fn column_name(column: Position) -> Text { "{Char(column_letters[column])}".upper_ascii() }

// Squares are named as in a spreadsheet, so A1 is at the top left.
pub fn square_name(square: Square) -> Text { "{column_name(square.column)}{square.row + 1}" }

// Whether the text's words read as this draft's paper, and then as its moves.
spec fn spells(text: [u8], draft: Draft) -> Bool {
  words = text.parts('-')
  words.size == draft.moves.size + 2
    and words[0].to_int() == draft.size
    and words[1].to_int() == draft.fresh
    and every at, move in draft.moves { read_move(words[at + 2]) == move }
}

pub fn write(draft: Draft) -> Text {
  claim spells(result, draft)

  var text = "{draft.size}-{draft.fresh}"
  for at, move in draft.moves {
    invariant spells(text, Draft { ..draft, moves: draft.moves[..at] })

    text.add("-{write_move(move)}")
  }

  text
}

pub fn write_move(move: Move) -> Text {
  claim read_move(result) == move and not result.has('-')

  match move {
    :ink(square) => square_name(square).lower_ascii()
    :fold(crease) if crease.direction == :vertical => "x{crease.line}"
    :fold(crease) => "y{crease.line}"
  }
}

// The text may come from a stranger's link. If any of it is wrong, the result is none.
pub fn read(text: Str) -> Draft? {
  claim never panics
  claim if result is some(draft) { draft.is_playable() }
  claim every meant: Draft {
    if spells(text, meant) and meant.is_playable() { result == meant }
  }

  words = text.split('-').list()
  if words.size < 2 { return none }
  size = try PageSize.of(try words[0].to_int())
  var draft = Draft { size, fresh: try Freshness.of(try words[1].to_int()) }
  for at, word in words[2..] {
    invariant draft.moves.size == at
      and every done, move in draft.moves { read_move(words[done + 2]) == move }

    move = try read_move(word)
    if not move.fits(size) { return none }
    draft.moves.push(move)
  }

  draft
}

fn read_move(word: [u8]) -> Move? {
  letter = try word.first()
  number = try u8.of(try word[1..].parse_digits(10))
  match letter {
    'x' => :fold(Crease { direction: :vertical, line: try Line.of(number) })
    'y' => :fold(Crease { direction: :horizontal, line: try Line.of(number) })
    else => :ink(Square {
      column: try Position.of(try column_letters.find(letter)),
      row: try Position.of(Int(number) - 1),
    })
  }
}

// A page that's saved comes back with the same moves.
pub proof fn reads_back(draft: Draft) {
  claim if draft.is_playable() { read(write(draft)) == draft }
}

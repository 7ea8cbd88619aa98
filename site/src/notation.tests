import ./helpers { fold_x, fold_y, ink }

expect read("4-3") == Draft { size: 4, fresh: 3 }
expect read("12-6-l10-x11-y1")?.moves == [ink(11, 9), fold_x(11), fold_y(1)]
expect square_name(Square { column: 2, row: 0 }) == "C1"

test "a draft reads back, unless one of its moves is off the page" (draft: Draft) {
  if draft.moves.all(move => move.fits(draft.size)) {
    expect read(write(draft)) == draft
  } else {
    expect read(write(draft)) is none
  }
}

test "every move of the largest page reads back" {
  moves = grid.squares(12).map(square => Move.ink(square))
    + grid.creases(12).map(crease => Move.fold(crease))
  expect read(write(Draft { size: 12, fresh: 6, moves }))?.moves == moves
}

test "damaged text is refused" {
  expect read(each("", "4", "1-3", "13-3", "4-0", "4-7", "four-3", "4-3-", "4-3--a1")) is none
  expect read("4-3-{each("a", "a0", "a5", "e1", "x0", "x4", "z1", "é1", "a99999999999999999999")}")
    is none
}

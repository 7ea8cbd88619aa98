import ./sheet { Move }

// Every move but the last only wets A1 again.
fn long_dare(moves: Size) -> Text { "12-6" + "-a1".repeat(moves - 1) + "-l12" }

test "a dare can have 200 moves, and no more" {
  expect named(long_dare(200))?.puzzle()?.par() == 200
  expect named(long_dare(201)) is none
}

test "a dare can ink every square of the largest page" {
  draft = Draft { size: 12, fresh: 6, moves: grid.squares(12).map(square => Move.ink(square)) }
  dare = dare_from(draft) else panic("it's short enough")
  expect dare.puzzle()?.par() == 144 and named(dare.name()) == dare
}

test "the address of each page of the book, and of the blank page, opens it" {
  place = each(Folio.all.map(folio => Place.folio(folio)) + [Place.blank])
  expect named(place.name()) == place
}

test "a dare's link opens the same dare" (made: Draft) {
  draft = Draft { ..made, moves: made.moves.filter(move => move.fits(made.size)) }
  dare = dare_from(draft) else return
  expect named(dare.name()) == dare
}

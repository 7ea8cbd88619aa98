import ./book { Folio }

fn wreath_praise(moves: Int) -> Text { praise(Folio.wreath.puzzle(), moves) }

test wreath_praise {
  3 => "That beats par by 2. Laziness of the highest order!"
  5 => "That’s par, and it earns the gold leaf."
  6 => "A lazier scribe would take 5, and earn the gold leaf."
}

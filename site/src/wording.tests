import ./book { Folio }
import ./helpers { fold_x, fold_y, ink }

fn wreath_praise(moves: Int) -> Text { praise(Folio.wreath.puzzle(), moves) }

test wreath_praise {
  3 => "That beats par by 2. Laziness of the highest order!"
  5 => "That’s par, and it earns the gold leaf."
  6 => "A lazier scribe would take 5, and earn the gold leaf."
}

test move_name {
  ink(2, 0)   => "C1"
  ink(11, 11) => "L12"
  fold_x(1)   => "A|B"
  fold_x(11)  => "K|L"
  fold_y(1)   => "1|2"
  fold_y(11)  => "11|12"
}

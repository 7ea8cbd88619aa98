// The words and icons that stand for squares, moves and results.
import icons
import ./commissions { Day }
import ./grid { Crease, Square }
import ./ledger { Score }
import ./notation { column_name }
import ./puzzle { Puzzle }
import ./sheet { Move, Sheet }

pub fn move_label(move: Move) -> Text {
  match move {
    :ink(square) => "Ink {notation.square_name(square)}"
    :fold(crease) => "Fold between {sides(crease)}"
  }
}

// What a move's token shows, such as "C1", "C|D" or "3|4".
pub fn move_name(move: Move) -> Text {
  match move {
    :ink(square) => notation.square_name(square)
    :fold(crease) if crease.direction == :vertical =>
      "{column_name(crease.line - 1)}|{column_name(crease.line)}"
    :fold(crease) => "{crease.line}|{crease.line + 1}"
  }
}

pub fn move_icon(move: Move) -> icons.Drawing {
  match move {
    :ink(_) => icons.droplet
    :fold(crease) if crease.direction == :vertical => icons.fold_horizontal
    :fold(_) => icons.fold_vertical
  }
}

fn sides(crease: Crease) -> Text {
  match crease.direction {
    :vertical => "columns {column_name(crease.line - 1)} and {column_name(crease.line)}"
    :horizontal => "rows {crease.line} and {crease.line + 1}"
  }
}

// What the canvas shows in a square, for someone who can't see it. `is_wanted` is none if the page
// has no pattern.
pub fn square_state(paper: Sheet, square: Square, is_wanted: Bool?) -> Text {
  wetness = paper.mark(square) else return if is_wanted == true { "needs ink" } else { "blank" }
  kind = if is_wanted == false { "blot" } else { "ink" }
  if wetness == 0 { "dry {kind}" } else { "{kind}, wet for {wetness}" }
}

pub fn advice(paper: Sheet) -> Str {
  inked = paper.inked_squares()
  if inked.is_empty() {
    "Fill every outlined square, and no others. Tap one to ink it."
  } else if inked.all(square => paper.wetness(square) == 0) {
    "All the ink is dry, so a fold would print nothing. Ink another square."
  } else {
    "Ink another square, or fold to copy every wet mark: press a round tab, or drag across the page. A mark’s number is how many more moves it stays wet."
  }
}

pub fn blot_warning(blots: [Square]) -> Text {
  where_it_is = match blots {
    [only] => "at {notation.square_name(only)}"
    [first, second] => "at {notation.square_name(first)} and {notation.square_name(second)}"
    else => "on {blots.size} squares"
  }

  "Ink outside the pattern, {where_it_is}!"
}

pub fn best_score(puzzle: Puzzle, moves: Int) -> Text {
  if puzzle.earns_gold(moves) { "Gold, in {moves}" } else { "Best {moves}, par {puzzle.par()}" }
}

pub fn commission_score(day: Day, score: Score) -> Text {
  best = best_score(commissions.puzzle_for(day), score.fewest_moves)
  if score.is_on_time { "{best}, on time" } else { best }
}

pub fn praise(puzzle: Puzzle, moves: Int) -> Text {
  // The words never promise gold that the page doesn't get, or deny gold that it does.
  claim result.starts_with("A lazier scribe") == not puzzle.earns_gold(moves)

  par = puzzle.par()
  if not puzzle.earns_gold(moves) {
    return "A lazier scribe would take {par}, and earn the gold leaf."
  }

  if moves == par { return "That’s par, and it earns the gold leaf." }
  "That beats par by {par - moves}. Laziness of the highest order!"
}

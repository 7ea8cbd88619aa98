// Puts squares and moves into words.
import ./grid { Crease, Square }
import ./notation { column_name }
import ./sheet { Move, Sheet }

pub fn move_label(move: Move) -> Text {
  match move {
    :ink(square) => "Ink {notation.square_name(square)}"
    :fold(crease) => "Fold between {sides(crease)}"
  }
}

fn sides(crease: Crease) -> Text {
  match crease.direction {
    :vertical => "columns {column_name(crease.line - 1)} and {column_name(crease.line)}"
    :horizontal => "rows {crease.line} and {crease.line + 1}"
  }
}

// What the canvas shows in a square, for someone who can't see it.
pub fn square_state(paper: Sheet, square: Square, is_wanted: Bool) -> Text {
  wetness = paper.mark(square) else return if is_wanted { "needs ink" } else { "blank" }
  kind = if is_wanted { "ink" } else { "blot" }
  if wetness == 0 { "dry {kind}" } else { "{kind}, wet for {wetness}" }
}

// Shorthand that the tests of the rules share.
import ./draft { Draft }
import ./grid { Crease, Line, Position, Square }
import ./notation
import ./sheet { Move, Sheet }

pub fn ink(column: Position, row: Position) -> Move { :ink(Square { column, row }) }

pub fn fold_x(line: Line) -> Move { :fold(Crease { direction: :vertical, line }) }

pub fn fold_y(line: Line) -> Move { :fold(Crease { direction: :horizontal, line }) }

pub fn written(text: Str) -> Draft { notation.read(text) else panic("the draft is misspelled") }

// The rows of a sheet, with a dot for a blank square and a digit for a mark's wetness.
pub fn picture(paper: Sheet) -> Text {
  marks = grid.squares(paper.size).map(square => paper.mark(square).map(it => "{it}") else ".")
  marks.chunks(paper.size).map(row => row.join("")).join(" ")
}

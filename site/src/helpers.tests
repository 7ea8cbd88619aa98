// Shorthand that the tests of the rules share.
import ./draft { Draft }
import ./grid { Crease, Line, Position, Square }
import ./notation
import ./puzzle { Puzzle }
import ./sheet { Move, Sheet }

pub fn ink(column: Position, row: Position) -> Move { :ink(Square { column, row }) }

pub fn fold_x(line: Line) -> Move { :fold(Crease { direction: :vertical, line }) }

pub fn fold_y(line: Line) -> Move { :fold(Crease { direction: :horizontal, line }) }

pub fn written(text: Str) -> Draft { notation.read(text) else panic("the draft is misspelled") }

// The rows of a sheet, with a dot for a blank square and a digit for a mark's wetness.
pub fn picture(paper: Sheet) -> Text {
  marks = grid.squares(paper.size).map(square => paper.mark(square).map(it => "{it}") else ".")
  marks.chunks(paper.size).map(row => row.join("")).join(" ")
}

// This tries every move at every turn, by the game's own rules.
pub fn can_finish(puzzle: Puzzle, paper: Sheet, moves: Int) -> Bool {
  verdict = puzzle.verdict(paper)
  if verdict != :unfinished or moves == 0 { return verdict == :finished }
  puzzle.pattern.inked_squares()
      .any(square => can_finish(puzzle, paper.after(:ink(square)), moves - 1))
    or grid.creases(paper.size)
      .any(crease => can_finish(puzzle, paper.after(:fold(crease)), moves - 1))
}

pub type Quarter = Int where 0 <= it < 4
pub type Third = Int where 1 <= it <= 3
pub type SmallMove = dab(Quarter, Quarter) | across(Third) | down(Third)

pub fn on_small_page(move: SmallMove) -> Move {
  match move {
    :dab(column, row) => ink(column, row)
    :across(line) => fold_x(line)
    :down(line) => fold_y(line)
  }
}

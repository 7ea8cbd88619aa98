// The page that's on the desk, and the moves that have been made on it.
import extra/undo { History }
import ./book { Folio }
import ./draft { Draft }
import ./motion
import ./sheet { Move }

pub const folio = Folio.wreath
pub live puzzle = folio.puzzle()
pub var draft = folio.puzzle().solution.rewound(0)
pub var history = History<Draft>.new()

pub live sheet = @draft.sheet()
pub live verdict = @puzzle.verdict(@sheet)

pub fn play(move: Move) {
  if @verdict == :finished { return }
  motion.show(@sheet, move)
  @history.change(edit @draft, it => it.moves.push(move))
}

// Takes back all but the first `count` moves. This is a single step, which can itself be undone.
pub fn rewind(count: Size) {
  motion.stop()
  @history.change(edit @draft, it => it.moves.truncate(count))
}

pub fn undo() {
  motion.stop()
  @history.undo(edit @draft)
}

pub fn redo() {
  motion.stop()
  @history.redo(edit @draft)
}

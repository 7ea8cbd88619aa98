// The page that's on the desk, and the moves that have been made on it.
import router
import storage
import extra/undo { History }
import ./book { Folio }
import ./draft { Draft }
import ./motion
import ./places
import ./progress { Progress }
import ./sheet { Move }

live saved = storage.slot("before-the-ink-dries", Progress {})
pub live progress = @saved.value

pub var folio = places.asked_for() else @progress.bookmark()
pub live puzzle = @folio.puzzle()
pub var draft = @puzzle.start()
pub var history = History<Draft>.new()

pub live sheet = @draft.sheet()
pub live verdict = @puzzle.verdict(@sheet)

task follow_address {
  restart on router.url

  if places.asked_for() is some(asked) {
    open(asked)
  } else {
    router.replace(places.address_of(@progress.bookmark()))
  }
}

fn open(next: Folio) {
  if next == @folio { return }
  motion.stop()
  @folio = next
  @draft = @puzzle.start()
  @history.clear()
}

pub fn play(move: Move) {
  if @verdict == :finished { return }
  motion.show(@sheet, move)
  @history.change(edit @draft, it => it.moves.push(move))
  if @verdict == :finished { record(@folio, @draft.moves.size) }
}

fn record(finished: Folio, moves: Int) { @saved.change(it => it.record(finished, moves)) }

// Takes back all but the first `count` moves. This is a single step, which can itself be undone.
pub fn rewind(count: Size) {
  motion.stop()
  @history.change(edit @draft, it => it.moves.truncate(count))
}

pub fn undo() {
  motion.stop()
  @history.undo(edit @draft)
}

pub fn redo() {
  motion.stop()
  @history.redo(edit @draft)
}

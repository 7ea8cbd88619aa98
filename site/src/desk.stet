// The page that's on the desk, and the moves that have been made on it.
import router
import storage
import extra/undo { History }
import ./book { Folio }
import ./draft { Draft }
import ./hints { Hint }
import ./motion
import ./places
import ./progress { Progress }
import ./sheet { Move }

live saved = storage.slot("before-the-ink-dries", Progress {})
pub live progress = @saved.value

pub var folio = places.asked_for() else @progress.bookmark()
pub live puzzle = @folio.puzzle()
pub var draft = @puzzle.start()
pub var history = History<Draft>.new()

pub var hint: Hint? = none

pub live sheet = @draft.sheet()
pub live verdict = @puzzle.verdict(@sheet)

task follow_address {
  restart on router.url

  if places.asked_for() is some(asked) {
    open(asked)
  } else {
    router.replace(places.address_of(@progress.bookmark()))
  }
}

fn open(next: Folio) {
  if next == @folio { return }
  settle()
  @folio = next
  @draft = @puzzle.start()
  @history.clear()
}

pub fn play(move: Move) {
  if @verdict == :finished { return }
  @hint = none
  motion.show(@sheet, move)
  @history.change(edit @draft, it => it.moves.push(move))
  if @verdict == :finished { record(@folio, @draft.moves.size) }
}

fn record(finished: Folio, moves: Int) { @saved.change(it => it.record(finished, moves)) }

// Takes back all but the first `count` moves. This is a single step, which can itself be undone.
pub fn rewind(count: Size) {
  settle()
  @history.change(edit @draft, it => it.moves.truncate(count))
}

pub fn undo() {
  settle()
  @history.undo(edit @draft)
}

pub fn redo() {
  settle()
  @history.redo(edit @draft)
}

pub fn ask_for_hint() {
  if @verdict == :unfinished { @hint = hints.for_draft(@puzzle, @draft) }
}

// Clears away whatever was showing about the page as it was.
fn settle() {
  motion.stop()
  @hint = none
}

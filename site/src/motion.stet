// Plays each move out on the canvas. The move has already been made by then, so nobody has to wait
// for this, and the next move just cuts it short.
import ./paint/scene { Motion }
import ./sheet { Move, Sheet }

const inking_ms = 240.0
const folding_ms = 900.0

pub var current: Motion? = none

pub live is_folding = @current is some(motion) and motion.move is :fold(_)

pub action show(before: Sheet, move: Move) {
  restart if running

  @current = none
  if Window.matches_media("(prefers-reduced-motion: reduce)") { return }
  duration = if move is :ink(_) { inking_ms } else { folding_ms }
  @current = Motion { before, move, progress: 0.0 }
  start = await Window.next_frame()
  var progress = 0.0
  while progress < 1.0 {
    @current = Motion { before, move, progress }
    progress = (await Window.next_frame() - start) / duration
  }

  @current = none
}

pub fn stop() {
  show.stop()
  @current = none
}

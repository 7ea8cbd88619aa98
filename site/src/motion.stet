// Plays each move out on the canvas. The move has already been made by then, so nobody has to wait
// for this, and the next move just cuts it short.
import ./desk
import ./paint/illumination { Illumination }
import ./paint/scene { Motion }
import ./sheet { Move, Sheet }

const inking_ms = 240.0
const folding_ms = 900.0
const coloring_ms = 1500.0

pub var current: Motion? = none

pub live is_folding = @current is some(motion) and motion.move is :fold(_)

pub action show(before: Sheet, move: Move) {
  restart if running

  @current = Motion { before, move, progress: 0.0 }
  clock = await Stopwatch.start(if move is :ink(_) { inking_ms } else { folding_ms })
  while await clock.next_progress() is some(progress) {
    @current = Motion { before, move, progress }
  }

  @current = none
}

pub fn stop() {
  show.stop()
  @current = none
}

// A finished page is colored in once its last move has played out.
live is_ready_for_color = desk.verdict == :finished and @current is none
var coloring = 0.0

pub live illumination = if @is_ready_for_color and desk.puzzle is some(puzzle) {
  Illumination { is_gilded: puzzle.earns_gold(desk.draft.moves.size), progress: @coloring }
} else {
  none
}

task color_in {
  restart on @is_ready_for_color

  @coloring = 0.0
  if not @is_ready_for_color { return }
  clock = await Stopwatch.start(coloring_ms)
  while await clock.next_progress() is some(progress) { @coloring = progress }
  @coloring = 1.0
}

data Stopwatch { started: F64, duration: F64 }

fn Stopwatch.start(duration: F64) -> Stopwatch {
  Stopwatch { started: await Window.next_frame(), duration }
}

// Waits for a frame, and gives the share of the time that has gone by, or none once it's over.
fn Stopwatch.next_progress(self) -> F64? {
  if Window.matches_media("(prefers-reduced-motion: reduce)") { return none }
  progress = (await Window.next_frame() - @started) / @duration
  if progress < 1.0 { progress } else { none }
}

// What the player is about to do: the move under the pointer, or the fold that's being dragged.
import ./desk
import ./gesture
import ./grid { Crease, Square }
import ./sheet { Move }

data Drag { pointer: Int, from: Square, crease: Crease? = none }

var hovered: Move? = none
var drag: Drag? = none

// A browser ends a drag with a click on the square where it began, and that mustn't ink it.
var is_tap = true

pub live aim = if @drag is some(held) and not @is_tap {
  held.crease.map(it => Move.fold(it))
} else {
  @hovered
}

// Only a move that can be made on this paper is previewed.
tested claim if @aim is some(move) { move.fits(desk.draft.size) }

pub fn enter(move: Move) { @hovered = move }

pub fn leave(move: Move) {
  if @hovered == move { @hovered = none }
}

pub fn play(move: Move) {
  @hovered = none
  desk.play(move)
}

pub fn press(square: Square, event: PointerEvent) {
  if event.button != 0 { return }

  // On a Mac, Ctrl opens a menu. So that press starts no drag, and its click inks nothing.
  @drag = if event.ctrl { none } else { Drag { pointer: event.id, from: square } }
  @is_tap = not event.ctrl
}

// The event has to be measured against the whole grid.
pub fn follow(event: PointerEvent) {
  held = @drag else return
  if held.pointer != event.id { return }
  size = desk.draft.size
  (x, y) = (event.x / event.width * F64(size), event.y / event.height * F64(size))
  if gesture.has_left(held.from, x, y) { @is_tap = false }
  @drag = Drag { ..held, crease: gesture.crease_for(held.from, x, y, size) }
}

pub fn release(event: PointerEvent) {
  held = @drag else return
  if held.pointer != event.id { return }
  @drag = none
  if held.crease is some(crease) { play(:fold(crease)) }
}

pub fn cancel() {
  if @drag is none { return }
  @drag = none
  @is_tap = false
}

// A click that comes from the keyboard has a count of 0.
pub fn click(square: Square, event: PointerEvent) {
  if event.click_count == 0 or @is_tap { play(:ink(square)) }
}

// Back or a shortcut can change the page in the middle of a drag.
task cancel_on_change {
  restart on desk.place, desk.draft

  cancel()
}

// A square or a tab that goes with the paper never hears that it has been left.
task forget_what_has_gone {
  restart on desk.draft.size

  if @hovered is some(move) and not move.fits(desk.draft.size) { @hovered = none }
}

// A button that's let go in another window is never reported.
task cancel_on_blur {
  loop {
    await Window.wait_for(["blur"])
    cancel()
  }
}

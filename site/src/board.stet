// The page on the desk. A canvas shows it, and real buttons lie over its squares and its lines.
import browser
import icons { Icon }
import ./desk
import ./grid { Crease, Square }
import ./hand
import ./hints { Hint }
import ./keys
import ./motion
import ./paint/scene { Scene }
import ./picture { Picture }
import ./wording

live shown = Scene {
  sheet: desk.sheet,
  pattern: desk.puzzle?.pattern,
  creases: desk.draft.creases(),
  motion: motion.current,
  aim: if desk.verdict == :finished { none } else { hand.aim },
  illumination: motion.illumination,
}

pub view Board() {
  live size = desk.draft.size

  <div class="board" class.finished={desk.verdict == :finished}>
    <Picture shown={@shown}/>
    <div
      class="squares"
      role="group"
      aria-label="Squares"
      style.--size={@size}
      on.mount={element.on_touchmove(touch => follow_fingers(touch), passive: false)}
      on.pointermove={hand.follow(event)}
      on.pointerup={hand.release(event)}
      on.pointercancel={hand.cancel()}
    >
      for square in grid.squares(@size) key (square.column, square.row) { <Spot square={square}/> }
    </div>
    <div class="creases" class.away={motion.is_folding} role="group" aria-label="Folds">
      for crease in grid.creases(@size) key (crease.direction, crease.line) {
        <Tab crease={crease}/>
      }
    </div>
  </div>
}

fn follow_fingers(touch: TouchEvent) {
  // A pinch is the browser's. A busy page would only be told so after the fingers had lifted.
  if touch.touches.size > 1 { return hand.cancel() }

  // `touch-action` keeps a swipe from scrolling, but Chromium would still start a glide when the
  // finger lifts, and spend the next tap on stopping it.
  if touch.cancelable { touch.prevent_default() }
}

view Spot(square: Square) {
  <button
    id={keys.id_of(square)}
    tabindex={if square == keys.cursor { 0 } else { -1 }}
    class="plain spot"
    class.hinted={desk.hint == Hint.play(:ink(square))}
    aria-label={wording.move_label(:ink(square))}
    aria-description={wording.square_state(desk.sheet, square, desk.puzzle?.wants(square))}
    on.pointerenter={hand.enter(:ink(square))}
    on.pointerleave={hand.leave(:ink(square))}
    on.pointerdown={hand.press(square, event)}
    // With this handler, the square keeps hearing the pointer after it has been dragged away.
    on.pointermove={}
    on.focus={keys.note_focus(square)}
    on.keydown={keys.press_on(square, event)}
    on.click={hand.click(square, event)}
  ></button>
}

view Tab(crease: Crease) {
  <button
    class="plain tab {crease.direction.name}"
    class.hinted={desk.hint == Hint.play(:fold(crease))}
    style.--line={crease.line}
    style.--size={desk.draft.size}
    aria-label={wording.move_label(:fold(crease))}
    on.pointerenter={hand.enter(:fold(crease))}
    on.pointerleave={hand.leave(:fold(crease))}
    on.focus={hand.enter(:fold(crease))}
    on.blur={hand.leave(:fold(crease))}
    on.click={hand.play(:fold(crease))}
  >
    <Icon name={wording.move_icon(:fold(crease))}/>
  </button>
}

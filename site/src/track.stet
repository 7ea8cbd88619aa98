// A token for each move, which strikes it out, and an empty place for each that's left before par.
import widgets/list_keys
import ./desk
import ./keys
import ./sheet { Move }
import ./wording

// This outlasts a slow double click, and lets through presses that are a second apart.
const pause_ms = 750.0

var last_focused: Size = 0
var ignores_pointer_until = 0.0

// Tab stops at only this token, and the arrow keys reach the others.
live cursor = min(@last_focused, desk.draft.moves.size - 1)

fn id_of(at: Int) -> HtmlName { "token-{at}" }

fn strike_out(at: Size) {
  desk.strike_out(at)
  left = desk.draft.moves.size
  Window.focus(if left == 0 { keys.id_of(keys.cursor) } else { id_of(min(at, left - 1)) })
}

// The next move slides into the place of one that's struck out, so the second half of a double
// click would strike that out too. A click that comes from the keyboard has a count of 0.
fn click(at: Size, event: PointerEvent) {
  if event.click_count > 0 {
    if event.time_stamp < @ignores_pointer_until { return }
    @ignores_pointer_until = event.time_stamp + pause_ms
  }

  strike_out(at)
}

fn press_on(at: Size, event: KeyEvent) {
  if event.alt or event.ctrl or event.meta { return }
  step = list_keys.move_for(event.key, :row) else return
  event.prevent_default()
  next = list_keys.item_after(step, at, desk.draft.moves.size, :stop, _ => true) else return
  Window.focus(id_of(next))
}

pub view Track(par: Int) {
  <ol class="track" aria-label="Moves made">
    for at, move in desk.draft.moves key at {
      <li class="made" class.late={at >= par}><Token at={at} move={move}/></li>
    }
    for at in desk.draft.moves.size..par { <li aria-hidden="true"></li> }
  </ol>
}

view Token(at: Size, move: Move) {
  <button
    id={id_of(at)}
    tabindex={if at == @cursor { 0 } else { -1 }}
    class="plain token"
    aria-label="Strike out move {at + 1}, {wording.move_label(move)}"
    on.focus={@last_focused = at}
    on.keydown={press_on(at, event)}
    on.click={click(at, event)}
  >
    {wording.move_name(move)}
  </button>
}

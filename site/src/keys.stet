// Playing from the keyboard.
import widgets/shortcuts { Command }
import ./desk
import ./grid { Crease, Square }
import ./hand
import ./notation

pub type Action = undo | redo | restart | hint | book | rules

pub const commands: List<Command<Action>> = [
  Command { id: :undo, label: "Undo", keys: "mod+z" },
  Command { id: :redo, label: "Redo", keys: "mod+shift+z" },
  Command { id: :restart, label: "Restart", keys: "r" },
  Command { id: :hint, label: "Hint", keys: "h" },
  Command { id: :book, label: "The book", keys: "b" },
  Command { id: :rules, label: "How to play", keys: "?" },
]

var last_focused = Square { column: 0, row: 0 }

// Tab stops at only this square, and the arrow keys reach the others.
pub live cursor = if @last_focused.fits(desk.draft.size) {
  @last_focused
} else {
  Square { column: 0, row: 0 }
}

pub fn note_focus(square: Square) { @last_focused = square }

pub fn id_of(square: Square) -> HtmlName { "square-{notation.square_name(square)}" }

// An arrow moves to the next square. With Shift, it folds along the line between the two.
pub fn press_on(square: Square, event: KeyEvent) {
  if event.alt or event.ctrl or event.meta { return }
  (across, down) = match event.key {
    "ArrowLeft" => (-1, 0)
    "ArrowRight" => (1, 0)
    "ArrowUp" => (0, -1)
    "ArrowDown" => (0, 1)
    else => return
  }

  event.prevent_default()
  next = square.shifted(across, down) else return
  if not next.fits(desk.draft.size) { return }
  if not event.shift {
    Window.focus(id_of(next))
  } else if not event.repeat {
    hand.play(:fold(crease_between(square, next)))
  }
}

fn crease_between(a: Square, b: Square) -> Crease {
  if a.row == b.row {
    Crease { direction: :vertical, line: max(a.column, b.column) }
  } else {
    Crease { direction: :horizontal, line: max(a.row, b.row) }
  }
}

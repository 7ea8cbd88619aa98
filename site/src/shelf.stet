// Keeps half-played puzzles in the browser. Each has a key of its own, so that neither damage to
// one nor two tabs' saves at the same moment can touch another.
import json { Json }
import widgets/toasts
import ./draft { Draft }
import ./kept
import ./notation
import ./puzzle { Puzzle }

// A key is this, and then the page's name.
pub const prefix = "before-the-ink-dries-kept/"

// `draft` is in the notation for drafts.
data Entry { draft: Text }
Entry is Json { is_saved = true }

// The text that's stored for each page, as this tab last saw it.
var seen = stored()

// The pages whose latest moves the browser wouldn't save.
pub var unsaved = Set<Text>()

fn stored() -> Map<Text, Text> {
  var found = Map<Text, Text>()
  for key in Storage.keys(:local) {
    name = key.strip_prefix(prefix) else continue
    found[name] = Storage.get(:local, key) else continue
  }

  found
}

pub fn draft_for(name: Str, puzzle: Puzzle) -> Draft {
  text = @seen.get(name) else return puzzle.start()
  entry = json.try_decode<Entry>(text) else return puzzle.start()
  kept.reopened(puzzle, entry.draft)
}

// Nothing is stored for a clean page.
pub fn keep(name: Str, draft: Draft) {
  entry = Entry { draft: notation.write(draft) }
  save(name, if draft.moves.is_empty() { none } else { json.encode(entry) })
}

fn save(name: Str, text: Str?) {
  if not Storage.set(:local, "{prefix}{name}", text) {
    if @unsaved.is_empty() {
      toasts.show(
        "This browser wouldn’t save your moves, so a reload will lose them.",
        kind: :error,
      )
    }

    @unsaved.add(name)
    return
  }

  @unsaved.swap_remove(name)
  if text is some(written) { @seen[name] = written } else { @seen.swap_remove(name) }
}

// Reads the browser's storage again, and names each page that has been changed since it was seen.
pub fn catch_up() -> List<Text> {
  before = replace(edit @seen, stored())
  names = before.keys() + @seen.keys().filter(name => not before.has(name))
  changed = names.filter(name => before.get(name) != @seen.get(name))
  for name in changed { @unsaved.swap_remove(name) }
  changed
}

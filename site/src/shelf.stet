// Keeps half-played puzzles in the browser. Each has a key of its own, so that neither damage to
// one nor two tabs' saves at the same moment can touch another.
import json { Json }
import widgets/toasts
import ./book { Folio }
import ./commissions
import ./draft { Draft }
import ./kept { KeptDare }
import ./notation
import ./places { Place }
import ./puzzle { Puzzle }

pub const prefix = "before-the-ink-dries-kept/"

// `draft` is in the notation for drafts. Only a dare has a turn.
data Entry { draft: Text, turn: Size = 0 }
Entry is Json { is_saved = true }

// The text that's stored for each page, as this tab last saw it.
var seen = stored()

// The pages whose latest moves the browser wouldn't save.
pub var unsaved = Set<Text>()

fn key_of(name: Str) -> Text { "{prefix}{name}" }

fn stored() -> Map<Text, Text> {
  var found = Map<Text, Text>()
  for key in Storage.keys(:local) {
    name = key.strip_prefix(prefix) else continue
    found[name] = Storage.get(:local, key) else continue
  }

  found
}

pub fn draft_for(name: Str, puzzle: Puzzle) -> Draft { reopened(puzzle, @seen.get(name)) }

fn reopened(puzzle: Puzzle, text: Str?) -> Draft {
  entry = json.try_decode<Entry>(text else return puzzle.start()) else return puzzle.start()
  kept.reopened(puzzle, entry.draft)
}

// Nothing is stored for a clean page, so it takes no dare's place.
pub fn keep(place: Place, draft: Draft) {
  // It writes only this page's key. Only a dare removes any other, and never a page of the book's
  // or a commission.
  claim before Storage.set(_, key, text) {
    key == key_of(place.name())
      or (place is :dare(_)
        and text is none
        and not key.starts_with(key_of(commissions.name_prefix))
        and every folio: Folio { key != key_of(folio.name) })
  }

  name = place.name()
  if draft.moves.is_empty() {
    save(name, none)
  } else if place is :dare(_) {
    keep_dare(name, draft)
  } else {
    save(name, Entry { draft: notation.write(draft) })
  }
}

fn keep_dare(name: Str, draft: Draft) {
  texts = stored()
  var others = List<KeptDare>()
  for other, text in texts {
    invariant every dare in others {
      not key_of(dare.name).starts_with(key_of(commissions.name_prefix))
        and Folio.from_name(dare.name) is none
    }

    if other == name or Folio.from_name(other) is not none { continue }
    if other.starts_with(commissions.name_prefix) { continue }
    others.push(KeptDare { name: other, turn: (json.try_decode<Entry>(text) else continue).turn })
  }

  // Only an edit by hand can use up the turns, and then the dares tie.
  latest = others.map(dare => dare.turn).max() else 0
  save(name, Entry { draft: notation.write(draft), turn: Size.of(latest + 1) else latest })
  if @unsaved.has(name) or others.size < kept.most_dares { return }

  // One whose moves would be ignored doesn't count. Playing them all out is left until it matters.
  others.retain(
    dare => places.named(dare.name) is some(:dare(puzzle))
      and not reopened(puzzle, texts.get(dare.name)).moves.is_empty()
  )
  for dare in kept.dares_to_drop(others) { _ = Storage.set(:local, key_of(dare.name), none) }
}

fn save(name: Str, entry: Entry?) {
  text = entry.map(it => json.encode(it))
  if not Storage.set(:local, key_of(name), text) {
    if @unsaved.is_empty() {
      toasts.show(
        "This browser wouldn’t save your moves, so a reload will lose them.",
        kind: :error,
      )
    }

    @unsaved.add(name)
    return
  }

  @unsaved.swap_remove(name)
  if text is some(written) { @seen[name] = written } else { @seen.swap_remove(name) }
}

// Reads the browser's storage again, and names each page that has been changed or dropped since it
// was seen.
pub fn catch_up() -> List<Text> {
  before = replace(edit @seen, stored())
  names = before.keys() + @seen.keys().filter(name => not before.has(name))
  changed = names.filter(name => before.get(name) != @seen.get(name))
  for name in changed { @unsaved.swap_remove(name) }
  changed
}

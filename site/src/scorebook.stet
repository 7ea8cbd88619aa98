// Keeps the book's scores in the browser. Each page has a key of its own, so that neither damage to
// one nor two tabs' saves at the same moment can touch another.
import storage
import widgets/toasts
import ./book { Folio }
import ./draft { Draft }
import ./progress { Progress }

const prefix = "before-the-ink-dries-best/"

// Earlier versions saved all the scores here. They're still read, and never written.
live earlier = storage.slot("before-the-ink-dries", Progress(), on.outside_change: catch_up())

pub var scores = with_saved(Progress())

live other_tabs = storage.watch(prefix, on.outside_change: catch_up())

fn key_of(folio: Folio) -> Text { "{prefix}{folio.name}" }

pub fn with_saved(take known: Progress) -> Progress {
  for folio in Folio.all {
    if @earlier.value.best(folio) is some(moves) { known.take_in(folio, moves) }
    if Storage.get(:local, key_of(folio))?.to_int() is some(moves) { known.take_in(folio, moves) }
  }

  known
}

pub fn catch_up() { @scores = with_saved(@scores) }

pub fn record(folio: Folio, finished: Draft) {
  // Whatever it saves is under this page's name, so it can't replace what another tab is saving.
  claim before Storage.set(_, key, _) { key.ends_with("/{folio.name}") }

  // A tab that was frozen may not have heard of a better score.
  catch_up()
  @scores.record(folio, finished)
  best = @scores.best(folio) else return
  if not Storage.set(:local, key_of(folio), "{best}") {
    toasts.show("This browser wouldn’t save your score, so a reload will lose it.", kind: :error)
  }
}

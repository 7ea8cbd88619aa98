// Keeps the commissions' scores in the browser. Each day has a key of its own, so that neither
// damage to one nor two tabs' saves at the same moment can touch another.
import json
import storage
import time { DayNumber }
import widgets/toasts
import ./commissions { Day }
import ./draft { Draft }
import ./ledger { Ledger, Score }

const prefix = "before-the-ink-dries-score/"

pub var scores = with_saved(Ledger())

live other_tabs = storage.watch(prefix, on.outside_change: catch_up())

fn key_of(day: Day) -> Text { "{prefix}{commissions.name_of(day)}" }

pub fn with_saved(take known: Ledger) -> Ledger {
  for key in Storage.keys(:local) {
    day = commissions.day_named(key.strip_prefix(prefix) else continue) else continue
    text = Storage.get(:local, key) else continue
    known.take_in(day, json.try_decode<Score>(text) else continue)
  }

  known
}

pub fn catch_up() { @scores = with_saved(@scores) }

pub fn record(day: Day, finished: Draft, today: DayNumber) {
  claim before Storage.set(_, key, _) { key == key_of(day) }

  // A tab that was frozen may not have heard of a better score.
  catch_up()
  @scores.record(day, finished, today)
  score = @scores.score(day) else return
  if not Storage.set(:local, key_of(day), json.encode(score)) {
    toasts.show("This browser wouldn’t save your score, so a reload will lose it.", kind: :error)
  }
}

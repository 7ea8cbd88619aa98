// The page that's on the desk, and the moves that have been made on it.
import json { Json }
import router
import storage
import time { DayNumber }
import widgets/toasts
import ./commissions { Day }
import ./daybook
import ./draft { Draft }
import ./grid { PageSize }
import ./hints { Hint }
import ./motion
import ./notation
import ./places { Place }
import ./puzzle { Verdict }
import ./scorebook
import ./sheet { Freshness, Move }
import ./shelf
import ./sound
import ./steps { Steps }
import ./strike

// What was last on the blank page, in the notation for drafts.
live sketch = storage.slot<Text>(
  "before-the-ink-dries-sketch",
  "",
  on.outside_change: forget(Place.blank.name()),
)

live other_tabs = storage.watch(shelf.prefix, on.outside_change: follow_shelf())

// The count makes a finish differ from the one before, if that was of the same page.
data Finish { page: Text = "", count: u8 = 0 }
Finish is Json

// A dare of one move goes from clean to finished with nothing kept, so the shelf can't show other
// tabs every finish.
live last_finish = storage.slot<Finish>(
  "before-the-ink-dries-finish",
  Finish {},
  on.outside_change: forget(@last_finish.value.page),
)

pub var place = asked_for() else bookmark()
pub live puzzle = @place.puzzle()
pub var draft = first_draft()
pub var steps = Steps()
pub var hint: Hint? = none

// The other pages that this tab has had on the desk wait here, by name, with its steps on them.
var set_aside = Map<Text, (Draft, Steps)>()

pub live sheet = @draft.sheet()
pub live verdict = @puzzle?.verdict(@sheet) else Verdict.unfinished

// The page tests check these after every event. The moves are on the puzzle's own paper, none comes
// after a finish, and a finished page of the book or commission has its score.
tested claim @draft.moves.all(move => move.fits(@draft.size))

tested claim if @puzzle is some(chosen) {
  @draft.rewound(0) == chosen.start()
    and @draft.stages()[..@draft.moves.size].all(stage => chosen.verdict(stage) != :finished)
}

tested claim if @verdict == :finished and @place is :folio(folio) {
  scorebook.scores.best(folio) is some(best) and best <= @draft.moves.size
}

tested claim if @verdict == :finished and @place is :commission(day) {
  daybook.scores.best(day) is some(best) and best <= @draft.moves.size
}

// The blank page on the desk is the saved one, so saving the next move can't erase anything else.
tested claim if @place is :blank { @draft == first_draft() }

// So is a puzzle, unless it's finished or the browser wouldn't save it.
tested claim if @puzzle is not none
    and @verdict != :finished
    and not shelf.unsaved.has(@place.name()) {
  @draft == first_draft()
}

// The device's local date.
pub fn today() -> DayNumber {
  time.date(Clock.now() + 1m * Window.utc_offset_minutes()).day_number()
}

fn asked_for() -> Place? {
  match places.arrival(try router.query("page"), today()) {
    :opens(asked) => asked
    :early(day) => :commission(day)
    :not_begun | :smudged => none
  }
}

fn bookmark() -> Place { :folio(scorebook.scores.bookmark()) }

fn first_draft() -> Draft {
  if @puzzle is some(chosen) { return shelf.draft_for(@place.name(), chosen) }
  notation.read(@sketch.value) else Draft { size: 8, fresh: 4 }
}

task follow_address {
  restart on router.url

  name = router.query("page") else return router.replace(bookmark().address())
  match places.arrival(name, today()) {
    :opens(asked) => open(asked)
    :early(day) =>
      divert(:commission(day), "That commission hasn’t arrived yet, so here’s today’s instead.")
    :not_begun => divert(bookmark(), "{not_begun} Here’s a page from the book instead.")
    :smudged => divert(bookmark(), "That link is smudged, so here’s a page from the book instead.")
  }
}

const not_begun = "Commissions begin on 1 January 2027."

fn divert(instead: Place, reason: Str) {
  toasts.show(reason, kind: :warning)
  router.replace(instead.address())
}

pub fn turn_to(day: Day) {
  if @place != :commission(day) { router.push(Place.commission(day).address()) }
}

pub fn turn_to_today() {
  if Day.of(today()) is some(day) { turn_to(day) } else { toasts.show(not_begun, kind: :warning) }
}

// Whether a puzzle has moves, as this tab would show it.
pub fn is_half_played(other: Place) -> Bool {
  if other == @place { return @verdict != :finished and not @draft.moves.is_empty() }
  if @set_aside.get(other.name()) is some((waiting, _)) { return not waiting.moves.is_empty() }
  other.puzzle() is some(chosen) and not shelf.draft_for(other.name(), chosen).moves.is_empty()
}

// A tab that was frozen may not have heard what the others saved.
pub fn catch_up() {
  follow_shelf()
  scorebook.catch_up()
  daybook.catch_up()
}

fn open(take next: Place) {
  if next == @place { return }
  catch_up()
  if @verdict != :finished { @set_aside[@place.name()] = (@draft, @steps) }
  @place = next
  lay_out()
}

fn lay_out() {
  (@draft, @steps) = @set_aside.swap_remove(@place.name()) else (first_draft(), Steps())
  tidy()
}

// This is for a page that was changed from elsewhere. The steps that this tab could undo go too,
// since they'd erase another tab's work.
fn forget(name: Str) {
  @set_aside.swap_remove(name)
  if name == @place.name() { lay_out() }
}

fn follow_shelf() {
  for name in shelf.catch_up() { forget(name) }
}

pub fn play(move: Move) {
  if @verdict == :finished { return }
  (before, verdict_before) = (@sheet, @verdict)
  @steps.change(edit @draft, Draft { ..@draft, moves: @draft.moves + [move] })
  settle()
  motion.show(before, move)
  score_if_finished()
  sound.play(move, if @verdict == verdict_before { none } else { @verdict })
}

// This is a single step. The other moves may finish the page, and then they earn their score.
pub fn strike_out(at: Size) {
  @steps.change(edit @draft, strike.without(@draft, at, @puzzle))
  settle()
  score_if_finished()
}

fn score_if_finished() {
  if @verdict != :finished { return }
  if @place is :folio(folio) { scorebook.record(folio, @draft) }
  if @place is :commission(day) { daybook.record(day, @draft, today()) }
}

// Takes back all but the first `count` moves. This is a single step, which can itself be undone.
pub fn rewind(count: Size) {
  @steps.change(edit @draft, @draft.rewound(count))
  settle()
}

pub fn undo() {
  if @steps.undo(edit @draft) { settle() }
}

pub fn redo() {
  if @steps.redo(edit @draft) { settle() }
}

// Replaces the blank page with a clean one.
pub fn change_paper(size: PageSize, fresh: Freshness) {
  @steps.change(edit @draft, Draft { size, fresh })
  settle()
}

pub fn ask_for_hint() {
  if @verdict == :unfinished { @hint = hints.for_draft(@place, @draft) }
}

// This follows every change that the player makes to the draft.
fn settle() {
  tidy()
  if @place is :blank { return @sketch.set(notation.write(@draft)) }
  if @verdict == :finished {
    shelf.keep(@place, @draft.rewound(0))
    @last_finish.set(Finish { page: @place.name(), count: @last_finish.value.count +% 1 })
  } else {
    shelf.keep(@place, @draft)
  }

  // That may have dropped a dare which this tab has set aside.
  follow_shelf()
}

// Clears away what was showing about the old draft.
fn tidy() {
  motion.stop()
  @hint = none
}

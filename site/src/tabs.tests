// Two tabs play several puzzles at random, and are compared with a plain model of what's kept.
import random
import test_tabs { BrowserTab, css, open_tab, role, wait }
import ./book { Folio }
import ./commissions { Day }
import ./draft { Draft }
import ./helpers { ink }
import ./places { Place }
import ./player { score_of, strike, turn_to }
import ./puzzle { Puzzle }
import ./wording

with test_tabs

// The first dare has the pattern of Laurel Wreath.
const pages: List<Text> = ["wreath", "garden", "6-4-c1-b2-a3-x3-y3", "2-1-a1-b2", "day-2027-03-01"]

fn place_of(page: Int) -> Place {
  places.named(pages[page]) else panic("the page is misspelled")
}

fn puzzle_at(place: Place) -> Puzzle { place.puzzle() else panic("it's a puzzle") }

fn puzzle_of(page: Int) -> Puzzle { puzzle_at(place_of(page)) }

// Every draft that Undo and Redo can reach, and the one that's showing.
data Timeline { drafts: List<Draft>, now: Int }

data Seat { tab: BrowserTab, page: Int = 0, timelines: Map<Int, Timeline> = Map() }
data Model { seats: List<Seat>, kept: Map<Int, Draft> = Map() }

fn Model.timeline(self, seat: Int) -> Timeline {
  page = @seats[seat].page
  if @seats[seat].timelines.get(page) is some(own) { return own }
  draft = @kept.get(page) else puzzle_of(page).start()
  drafts = List.filled_by(draft.moves.size + 1, count => draft.rewound(count))
  Timeline { drafts, now: draft.moves.size }
}

fn Model.show(edit self, seat: Int, take timeline: Timeline) {
  (page, draft) = (@seats[seat].page, timeline.drafts[timeline.now])
  @kept[page] = if puzzle_of(page).is_finished_by(draft) { draft.rewound(0) } else { draft }
  @seats[1 - seat].timelines.swap_remove(page)
  @seats[seat].timelines[page] = timeline
}

fn Model.change(edit self, seat: Int, take next: Draft) {
  Timeline { drafts, now } = @timeline(seat)
  @show(seat, Timeline { drafts: drafts[..now + 1] + [next], now: now + 1 })
}

fn Model.take_step(edit self, seat: Int, edit rng: random.Rng) {
  (tab, page) = (@seats[seat].tab, @seats[seat].page)
  Timeline { drafts, now } = @timeline(seat)
  (puzzle, draft) = (puzzle_of(page), drafts[now])
  is_finished = puzzle.is_finished_by(draft)
  match rng.below(19) {
    0..=6 => if not is_finished {
      // Most moves are the solution's, so that some pages get finished.
      next = puzzle.solution.moves[draft.moves.size % puzzle.par()]
      move = if rng.below(8) == 0 { ink(1, 0) } else { next }
      tab.click(wording.move_label(move))
      @change(seat, Draft { ..draft, moves: draft.moves + [move] })
    }
    7..=9 => if now > 0 {
      tab.click("Undo")
      @show(seat, Timeline { drafts, now: now - 1 })
    }
    10 | 11 => if now < drafts.size - 1 {
      tab.click("Redo")
      @show(seat, Timeline { drafts, now: now + 1 })
    }
    12 => if not draft.moves.is_empty() {
      tab.click("Restart")
      @change(seat, draft.rewound(0))
    }
    13..=15 => if not draft.moves.is_empty() {
      struck = rng.below(draft.moves.size)
      strike(tab, struck + 1)
      wait(1s)  // The next step mustn't be the second half of a double click.
      var replayed = puzzle.start()
      for at, move in draft.moves {
        if at != struck and not puzzle.is_finished_by(replayed) { replayed.moves.push(move) }
      }

      @change(seat, replayed)
    }
    else => {
      next = rng.below(pages.size)
      if next != page and place_of(next) is :folio(folio) {
        turn_to(tab, folio)
        if is_finished { @seats[seat].timelines.swap_remove(page) }
      } else {
        tab.visit("/?page={pages[next]}")
        @seats[seat].timelines.clear()
      }

      @seats[seat].page = next
    }
  }
}

test "every tab shows each puzzle as its moves left it, and no other puzzle's play changes it" {
  set_time_limit(120s)
  page = each(0, 3, 4)
  var rng = random.new(page), seat = 0
  var model = Model {
    seats: List.filled_by(2, _ => Seat { tab: open_tab("/?page={pages[page]}"), page }),
  }

  for _ in 0..83 {
    if rng.below(4) == 0 { seat = 1 - seat }
    model.take_step(seat, edit rng)
    for at, shown in model.seats {
      Timeline { drafts, now } = model.timeline(at)
      verdict = puzzle_of(shown.page).verdict(drafts[now].sheet())
      expect shown.tab.texts(css(".track .made")) == drafts[now].moves.map(wording.move_name)
      expect shown.tab.count(role(:alert)) == if verdict == :blotted { 1 } else { 0 }
      expect shown.tab.is_enabled("Undo") == (now > 0)
      expect shown.tab.is_enabled("Redo") == (now < drafts.size - 1)
    }
  }
}

// Every text that a browser has saved, by its key.
fn saved_in(tab: BrowserTab) -> Map<Text, Text> {
  Map.of(tab.stored_keys(:local), key => (key, tab.stored(:local, key) else panic("it's listed")))
}

// What a page that has a score says of it.
fn shown_score(tab: BrowserTab, place: Place) -> Text {
  if place is :folio(folio) { return score_of(tab, folio) }
  tab.visit("/?page={place.name()}")
  tab.texts(css(".best")).join("")
}

// Tabs that save at the same instant can't see each other's saves. So each page is finished in a
// browser of its own, and all that they saved then lands in one, in each order.
test "however many pages are finished at the same instant, each keeps its score" {
  set_time_limit(120s)
  var rng = random.new(each(1, 2))
  var folios: List<Folio> = Folio.all[..10]
  rng.shuffle(edit folios)
  day = Day.of(commissions.first_day + rng.below(50)) else panic("it's in 2027")
  finished: List<Place> = [
    :folio(folios[0]),
    :commission(day),
    :folio(folios[1]),
    :commission(day + 1),
    :folio(folios[2]),
  ]

  saves = finished.map(place => {
    tab = open_tab("/?page={place.name()}", browser: place.name())
    for move in puzzle_at(place).solution.moves { tab.click(wording.move_label(move)) }

    saved = saved_in(tab)
    tab.close()
    saved
  })

  for order, landing in [saves, saves.reversed()] {
    tab = open_tab("/", browser: "order {order}")
    for saved in landing {
      for key, text in saved { tab.store(:local, key, text) }
    }

    for place in finished {
      expect shown_score(tab, place) == "Gold, in {puzzle_at(place).par()}"
    }
  }
}

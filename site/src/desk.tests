import random
import test_tabs { BrowserTab, css, open_tab, wait }
import ./helpers { fold_x, ink }
import ./player
import ./wording

with test_tabs

type Step = make(Move) | strike_middle | undo | restart | paper(PageSize) | reload | leave
type Seat = left | right

// There's one blank page, however many tabs show it. Only the tab that changed it last has steps
// of its own. A tab that's `away` is on a page of the book, and its next step is to come back.
data Model {
  page: Draft = Draft { size: 8, fresh: 4 },
  earlier: List<Draft> = [],
  author: Seat = :left,
  away: Set<Seat> = Set(),
  has_inked_tulip: Bool = false,
}

fn Model.change(edit self, seat: Seat, take page: Draft) {
  if page == @page { return }
  if seat != @author { @earlier.clear() }
  @author = seat
  @earlier.push(replace(edit @page, page))
}

fn Model.has_steps(self, seat: Seat) -> Bool { seat == @author and not @earlier.is_empty() }

fn Model.can_undo(self, seat: Seat) -> Bool { @has_steps(seat) or not @page.moves.is_empty() }

fn Model.take_step(edit self, seat: Seat, tab: BrowserTab, step: Step) {
  if @away.has(seat) {
    tab.click("Blank page")
    @away.swap_remove(seat)
    return
  }

  match step {
    :make(move) => {
      tab.click(wording.move_label(move))
      @change(seat, Draft { ..@page, moves: @page.moves + [move] })
    }
    :strike_middle => if not @page.moves.is_empty() {
      at = @page.moves.size / 2
      player.strike(tab, at + 1)
      wait(1s)  // The next step mustn't be the second half of a double click.
      @change(seat, Draft { ..@page, moves: @page.moves[..at] + @page.moves[at + 1..] })
    }
    :undo => if @can_undo(seat) {
      tab.click("Undo")
      if not @has_steps(seat) { @earlier = [@page.rewound(@page.moves.size - 1)] }
      @author = seat
      @page = @earlier.pop() else panic("there's a step to undo")
    }
    :restart => if not @page.moves.is_empty() {
      tab.click("Restart")
      @change(seat, Draft { ..@page, moves: [] })
    }
    :paper(size) => if size != @page.size {
      tab.type("Paper", "{size} by {size}")
      @change(seat, Draft { size, fresh: 4 })
    }
    :reload => {
      tab.reload()
      if seat == @author { @earlier.clear() }
    }
    :leave => {
      tab.click("The book")
      tab.click(css("dialog strong", text: "5. Tulip"))
      expect tab.is_enabled("Undo") == @has_inked_tulip
      if not @has_inked_tulip { tab.click("Ink C2") }
      @has_inked_tulip = true
      @away.add(seat)
    }
  }
}

fn drawn_step(edit rng: random.Rng) -> Step {
  match rng.below(15) {
    0..=2 | 12 => :make(ink(rng.below(4), rng.below(4)))
    3 => :make(fold_x(1 + rng.below(3)))
    4..=6 => :undo
    7 => :restart
    8 => :paper(if rng.below(2) == 0 { 4 } else { 6 })
    9 => :reload
    10 | 11 => :leave
    else => :strike_middle
  }
}

// These are a few long runs, since it's opening the tabs that takes the time.
test "every tab shows the same blank page, and has lost nothing that was made on it" {
  set_time_limit(120s)
  var rng = random.new(each(1..=3)), model = Model {}, seat = Seat.left
  tabs = [open_tab("/?page=blank"), open_tab("/?page=blank")]
  for _ in 0..62 {
    if rng.below(4) == 0 {
      seat = if seat == :left { :right } else { :left }
    }

    model.take_step(seat, tabs[Int(seat)], drawn_step(edit rng))
    for shown in Seat.all {
      tab = tabs[Int(shown)]
      if model.away.has(shown) {
        expect tab.texts(css(".track .made")) == ["C2"] and tab.is_enabled("Undo")
        continue
      }

      expect tab.texts(css(".track .made")) == model.page.moves.map(wording.move_name)
      expect tab.value("Paper") == "{model.page.size}"
      expect tab.is_enabled("Undo") == model.can_undo(shown)
    }
  }
}

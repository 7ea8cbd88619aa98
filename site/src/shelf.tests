import test_tabs { BrowserTab, css, open_tab, role, wait }
import ./player { clock_at, count_of, painted, play, score_of, state_of, tally, turn_to }

with test_tabs

const seven_moves = "b1-a2-x2-x4-y4-a3-b4"

fn keep_by_hand(tab: BrowserTab, name: Str, draft: Str) {
  tab.store(:local, "before-the-ink-dries-kept/{name}", "\{\"draft\":\"{draft}\"}")
}

test "a half-played page outlasts a reload, and a finished one is clean after it" {
  tab = open_tab("/?page=window")
  play(tab, seven_moves)
  tab.reload()
  expect tally(tab) == "7 10 14 4" and count_of(tab, "dry ink") == 16
  expect state_of(tab, "A3") == "ink, wet for 3" and state_of(tab, "B4") == "ink, wet for 4"
  expect score_of(tab, :window) == "Par 10"
  play(tab, "x3-x4-y4")
  expect tab.is_visible("Finished in 10 moves.")
  tab.reload()
  expect tally(tab) == "0 10 32 4" and score_of(tab, :window) == "Gold, in 10"
}

test "after a reload, Undo takes back the kept moves one at a time" {
  tab = open_tab("/?page=window")
  play(tab, seven_moves)
  tab.reload()
  for _ in 0..2 { tab.click("Undo") }
  expect tally(tab) == "5 10 16 4" and count_of(tab, "ink, wet for 1") == 8
  for square in ["A2", "D2", "E2", "H2", "A7", "D7", "E7", "H7"] {
    expect state_of(tab, square) == "ink, wet for 1"
  }

  tab.click("Redo")
  expect tally(tab) == "6 10 15 4" and state_of(tab, "A3") == "ink, wet for 4"
  tab.reload()
  expect tally(tab) == "6 10 15 4" and tab.is_disabled("Redo")
  for _ in 0..6 { tab.click("Undo") }
  expect tally(tab) == "0 10 32 4" and tab.is_disabled("Undo")
}

test "each page keeps its own moves and its warning, and shares none with a dare" {
  tab = open_tab("/?page=wreath")
  play(tab, "c1-a1-b2")
  turn_to(tab, :garden)
  play(tab, "a1")
  if each(true, false) { tab.reload() }
  turn_to(tab, :wreath)
  expect tally(tab) == "3 5 10 4" and tab.has_text(role(:alert), "Ink outside the pattern, at A1!")
  tab.click("Go back to before the blot")
  expect tally(tab) == "1 5 11 4" and state_of(tab, "C1") == "ink, wet for 4"
  turn_to(tab, :garden)
  expect tally(tab) == "1 5 15 4"
  tab.visit("/?page=6-4-c1-b2-a3-x3-y3")
  expect tally(tab) == "0 5 12 4"
  play(tab, "b2-a3")
  tab.visit("/?page=wreath")
  expect tally(tab) == "1 5 11 4"
}

test "a finish that's undone is kept, and so is its score" {
  tab = open_tab("/?page=wreath")
  play(tab, "c1-b2-a3-x3-y3")
  tab.click("Undo")
  tab.reload()
  expect tally(tab) == "4 5 6 4" and score_of(tab, :wreath) == "Gold, in 5"
  expect state_of(tab, "C1") == "ink, wet for 1" and state_of(tab, "D1") == "ink, wet for 1"
}

test "a visit elsewhere keeps a Restart's Undo, but not a hint or a finish" {
  tab = open_tab("/?page=wreath")
  play(tab, "c1-b2")
  tab.click("Restart")
  tab.click("Hint")
  turn_to(tab, :garden)
  tab.back()
  expect tally(tab) == "0 5 12 4" and tab.count(css(".hinted")) == 0
  tab.click("Undo")
  play(tab, "a3-x3-y3")
  tab.click("Turn the page")
  tab.back()
  expect tally(tab) == "0 5 12 4" and tab.is_disabled("Undo") and tab.is_disabled("Redo")
}

test "a kept page opens lying flat, though its last move was a fold" {
  tab = open_tab("/?page=wreath")
  play(tab, "b2-x3")
  turn_to(tab, :garden)
  tab.back()
  if each(true, false) { tab.reload() }
  wait(100ms)
  expect painted(tab, 6) == "..oo.. .w..w. o....o o....o .o..o. ..oo.."
}

test "two tabs show the same moves, until one of them finishes" {
  (first, second) = (open_tab("/?page=wreath"), open_tab("/?page=wreath"))
  play(first, "c1")
  play(second, "b2")
  for tab in [first, second] {
    expect tally(tab) == "2 5 10 4"
    expect state_of(tab, "C1") == "ink, wet for 3" and state_of(tab, "B2") == "ink, wet for 4"
  }

  first.click("Undo")
  for tab in [first, second] {
    expect tally(tab) == "1 5 11 4" and state_of(tab, "C1") == "ink, wet for 4"
  }

  play(second, "b2-a3-x3-y3")
  expect second.is_visible("Finished in 5 moves.") and tally(first) == "0 5 12 4"
  expect first.is_disabled("Undo") and first.is_disabled("Redo")
}

test "kept moves that are unreadable, off the paper or finished are ignored, and harm nothing" {
  set_time_limit(120s)
  tab = open_tab("/?page=blank")
  play(tab, "h8")
  turn_to(tab, :garden)
  play(tab, "a1")
  for draft in ["6-4-h8", "6-4-c1-b2-a3-x3-y3", "\"", "6-4-c1"] {
    keep_by_hand(tab, "wreath", draft)
    tab.visit("/?page=wreath")
    expect tally(tab) == if draft == "6-4-c1" { "1 5 11 4" } else { "0 5 12 4" }
    expect score_of(tab, :wreath) == "Par 5"
    turn_to(tab, :garden)
    expect tally(tab) == "1 5 15 4"
  }

  tab.click("Blank page")
  expect state_of(tab, "H8") == "ink, wet for 4"
}

test "a page of the book keeps more moves than a dare's link can hold" {
  tab = open_tab("/?page=wreath")
  keep_by_hand(tab, "wreath", "6-4" + "-c1".repeat(1200))
  play(tab, "b2")
  tab.reload()
  expect tally(tab) == "1201 5 10 4"
}

test "a puzzle keeps its moves while the browser has no room to save them, and says so once" {
  tab = open_tab("/?page=wreath")
  warning = "This browser wouldn’t save your moves"
  play(tab, "c1")
  expect tab.count(css("[data-kind=error]"), showing: warning) == 0
  tab.set_storage_full(true)
  play(tab, "b2-a3")
  expect tab.count(css("[data-kind=error]"), showing: warning) == 1
  turn_to(tab, :garden)
  tab.back()
  expect tally(tab) == "3 5 9 4"
  tab.set_storage_full(false)
  play(tab, "x3")
  tab.reload()
  expect tally(tab) == "4 5 6 4"
}

fn dare(column: Str) -> Text { "12-4-{column}1-{column}2" }

fn begin_dares(tab: BrowserTab, columns: Str) {
  for column in columns.chars {
    tab.visit("/?page={dare("{column}")}")
    play(tab, "{column}1")
  }
}

// The columns whose dares have something stored.
fn stored_dares(tab: BrowserTab) -> Text {
  var columns = ""
  for column in "abcdefghijkl".chars {
    key = "before-the-ink-dries-kept/{dare("{column}")}"
    if tab.stored(:local, key) is not none { columns.push_char(column) }
  }

  columns
}

test "an eleventh dare drops the oldest, and no page of the book" {
  set_time_limit(120s)
  tab = open_tab("/?page=wreath")
  play(tab, "c1")
  begin_dares(tab, "abcdefghijk")
  tab.visit("/?page={dare("l")}")
  for column in "abcdefghijk".chars {
    tab.visit("/?page={dare("{column}")}")
    expect tally(tab) == if column == 'a' { "0 2 2 4" } else { "1 2 1 4" }
  }

  tab.visit("/?page=wreath")
  expect tally(tab) == "1 5 11 4"
}

test "commissions take none of the dares' ten places, and are never dropped"
    with Clock = clock_at("2027-01-31T12:00:00Z") {
  set_time_limit(120s)
  tab = open_tab("/")
  days = List.filled_by(12, at => "/?page=day-2027-01-{(at + 1).zero_pad(2)}")
  begin_dares(tab, "abcdefghij")
  for day in days {
    tab.visit(day)
    play(tab, "b2")
  }

  expect stored_dares(tab) == "abcdefghij"
  begin_dares(tab, "k")
  for column in "abcdefghijk".chars {
    tab.visit("/?page={dare("{column}")}")
    expect tally(tab) == if column == 'a' { "0 2 2 4" } else { "1 2 1 4" }
  }

  for day in days {
    tab.visit(day)
    expect tab.texts(css(".track .made")) == ["B2"]
  }

  tab.click("Calendar")
  expect tab.texts(css(".day[aria-description='Half-played']")).join(" ")
    == "1 2 3 4 5 6 7 8 9 10 11 12"
}

test "damage to a commission's kept moves doesn't change which dare is dropped" {
  tab = open_tab("/")
  entry = each("?", `{"draft":"8-4-a1","turn":72057594037927936}`)
  tab.store(:local, "before-the-ink-dries-kept/day-2027-01-01", entry)
  keep_nine_dares(tab)
  begin_dares(tab, "k")
  expect tab.stored(:local, "before-the-ink-dries-kept/{dare("k")}")
    == `{"draft":"12-4-k1","turn":11}`
  begin_dares(tab, "a")
  expect stored_dares(tab) == "acdefghijk"
}

test "dares are dropped by when their moves last changed, and only half-played ones count" {
  set_time_limit(120s)
  tab = open_tab("/")
  begin_dares(tab, "jihgfedcba")

  // J is played again, I is only opened, and a dare of one move is finished without being kept.
  begin_dares(tab, "j")
  tab.visit("/?page={dare("i")}")
  tab.visit("/?page=2-1-a1")
  play(tab, "a1")
  expect stored_dares(tab) == "abcdefghij"
  begin_dares(tab, "k")
  expect stored_dares(tab) == "abcdefghjk"

  // K gives up its place, and takes H's when it's half-played again.
  other = open_tab("/")
  if each(true, false) { play(tab, "k2") } else { tab.click("Restart") }
  begin_dares(other, "l")
  expect stored_dares(tab) == "abcdefghjl"
  tab.click("Undo")
  expect stored_dares(tab) == "abcdefgjkl"
}

// These are B to J, in that order, and all later than a dare that has been played once.
fn keep_nine_dares(tab: BrowserTab) {
  for at, column in ["b", "c", "d", "e", "f", "g", "h", "i", "j"] {
    entry = "\{\"draft\":\"12-4-{column}1\",\"turn\":{at + 2}}"
    tab.store(:local, "before-the-ink-dries-kept/{dare(column)}", entry)
  }
}

test "a dropped dare is clean in every tab that had it" {
  tab = open_tab("/?page=blank")
  tab.type("Paper", "12 by 12")
  play(tab, "a1-a2")
  tab.click("Try it yourself")
  play(tab, "a1")
  other = open_tab("/?page={dare("a")}")
  expect tally(other) == "1 2 1 4"
  keep_nine_dares(tab)
  tab.click("Blank page")
  play(tab, "a3")
  tab.click("Try it yourself")
  play(tab, "a3")
  for _ in 0..2 { tab.back() }
  for shown in [tab, other] {
    expect tally(shown) == "0 2 2 4" and shown.is_disabled("Undo")
  }
}

test "a dare whose kept moves are ignored takes no other's place" {
  tab = open_tab("/")
  keep_nine_dares(tab)
  entry =
    each("?", `{"draft":"12-4-a1-a2","turn":99}`, `{"draft":"4-4-a1","turn":72057594037927936}`)
  tab.store(:local, "before-the-ink-dries-kept/{dare("a")}", entry)
  begin_dares(tab, "k")
  expect stored_dares(tab) == "abcdefghijk"
  begin_dares(tab, "l")
  expect stored_dares(tab) == "acdefghijkl"
}

test "a dare that can't be saved drops no other" {
  tab = open_tab("/")
  keep_nine_dares(tab)
  begin_dares(tab, "a")
  tab.set_storage_full(true)
  begin_dares(tab, "k")
  expect stored_dares(tab) == "abcdefghij"
}

test "a finish in one move leaves the other tabs clean too, though nothing was ever kept" {
  (first, second) = (open_tab("/?page=2-1-a1"), open_tab("/?page=2-1-a1"))
  play(first, "b1")
  first.click("Undo")
  for (finisher, other) in [(second, first), (first, second), (second, first)] {
    play(finisher, "a1")
    expect finisher.is_visible("Finished in 1 move.") and tally(other) == "0 1 1 1"
    expect other.is_disabled("Undo") and other.is_disabled("Redo")
  }
}

test "playing one page leaves another tab's finish, hint and steps alone" {
  (finished, hinted) = (open_tab("/?page=wreath"), open_tab("/?page=garden"))
  play(finished, "c1-b2-a3-x3-y3")
  play(hinted, "a1-a4")
  hinted.click("Undo")
  hinted.click("Hint")
  play(open_tab("/?page=beetle"), "c3-a1-b2-x3-y3")
  expect finished.is_visible("Finished in 5 moves.")
  expect hinted.is_visible("Ink A4.") and hinted.is_enabled("Redo")
}

test "a page opens with its latest moves, even if the tab never heard of them" {
  tab = open_tab("/?page=garden")
  play(tab, "a1")
  turn_to(tab, :wreath)
  tab.store(:local, "before-the-ink-dries-kept/garden", `{"draft":"8-4-a1-a4"}`, is_heard: false)
  tab.back()
  expect tally(tab) == "2 5 14 4"
}

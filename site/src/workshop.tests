import test_tabs { css, open_tab, role, wait }
import ./player { painted, play, state_of, tally }

with test_tabs

test "a dare gives a friend the same pattern, and its maker's moves as par" {
  tab = open_tab("/")
  tab.click("Blank page")
  tab.type("Paper", "4 by 4")
  tab.type("Ink dries in", "2 moves")
  expect not tab.is_visible("Copy a dare")
  play(tab, "a1-d1-b2-y2-y2")
  expect tab.count(role(:alert)) == 0 and state_of(tab, "B3") == "dry ink"
  tab.click("Copy a dare")
  wait(100ms)
  link = tab.copied() else ""
  expect link.starts_with("http") and link.ends_with("/?page=4-2-a1-d1-b2-y2")

  friend = open_tab("/?page=4-2-a1-d1-b2-y2", browser: "friend")
  wait(100ms)
  expect tally(friend) == "0 4 5 2" and painted(friend, 4) == "o..o .o.. .o.. ...o"
  play(friend, "a1-d4-b3-y2")
  expect friend.is_visible("Finished in 4 moves.")
}

test "a dare's par can be beaten" {
  tab = open_tab("/?page=4-3-a1-d1-a4-d4")
  play(tab, "a1-x2-y2")
  expect tab.is_visible("That beats par by 1. Laziness of the highest order!")
  tab.click("The book")
  expect tab.is_visible("0 of 18 finished, 0 in gold")
}

test "the blank page outlasts a change of paper, a visit elsewhere and a reload" {
  tab = open_tab("/?page=blank")
  play(tab, "h8-x4")
  tab.type("Paper", "4 by 4")
  expect tab.count(css(".spot")) == 16 and tab.count(css(".track .made")) == 0
  tab.click("Undo")
  expect tab.value("Paper") == "8"
  tab.click("Try it yourself")
  expect tally(tab) == "0 2 2 4"
  tab.back()
  tab.reload()
  expect state_of(tab, "A8") == "ink, wet for 3"
}

test "a damaged dare says so, and opens the book" {
  tab = open_tab("/?page={each("4-3-e1", "4-3", "4-3-x2", "4-3" + "-a1".repeat(201))}")
  expect tab.is_visible("That link is smudged, so here’s a page from the book instead.")
  expect tab.texts(css("main h2")) == ["Laurel Wreath"]
}

test "the blank page offers a dare up to its 200th move, and then says why not" {
  tab = open_tab("/")
  tab.store(:local, "before-the-ink-dries-sketch", "\"4-2{"-a1".repeat(199)}\"")
  tab.visit("/?page=blank")
  play(tab, "b1")
  tab.click("Try it yourself")
  expect tally(tab) == "0 200 2 2"
  tab.back()
  play(tab, "c1")
  expect not tab.is_visible("Try it yourself")
  expect tab.is_visible("A dare can have at most 200 moves, so this one is yours to keep.")
}

test "a dare has hints, which finish it in par" {
  tab = open_tab("/?page=4-2-a1-d1-b2-y2")
  play(tab, "d1-b2-b2")
  tab.click("Hint")
  tab.click("Take back 1 move")
  for _ in 0..2 {
    tab.click("Hint")
    tab.click(css(".hinted"))
  }

  expect tab.is_visible("That’s par, and it earns the gold leaf.")
}

test "a move in a second tab doesn't erase what the first has drawn" {
  (first, second) = (open_tab("/?page=blank"), open_tab("/?page=blank"))
  play(first, "a1-b2")
  play(second, "h8")
  first.reload()
  expect first.texts(css(".track .made")) == ["A1", "B2", "H8"]
}

test "the blank page keeps its moves while the browser has no room to save them" {
  tab = open_tab("/?page=blank")
  play(tab, "a1")
  tab.set_storage_full(true)
  play(tab, "b2-c3")
  tab.click("Try it yourself")
  tab.back()
  expect tab.texts(css(".track .made")) == ["A1", "B2", "C3"]
}

test "Undo brings back a page whose paper was changed, after a look at the book" {
  tab = open_tab("/?page=blank")
  play(tab, "h8-x4")
  tab.type("Paper", "4 by 4")
  tab.click("The book")
  tab.click(css("dialog strong", text: "5. Tulip"))
  tab.click("Blank page")
  expect tab.is_enabled("Undo")
  tab.click("Undo")
  expect state_of(tab, "A8") == "ink, wet for 3"
}

test "a tab that comes back to the blank page has lost its own steps, if another has drawn since" {
  (first, second) = (open_tab("/?page=blank"), open_tab("/?page=blank"))
  play(first, "a1")
  first.click("Try it yourself")
  play(second, "h8")
  first.back()
  expect first.texts(css(".track .made")) == ["A1", "H8"]
  first.click("Undo")
  expect first.texts(css(".track .made")) == ["A1"]
}

test "after a reload, Undo takes back the blank page's last move, but not a Restart" {
  tab = open_tab("/?page=blank")
  play(tab, "b1-a2-x2-x4-y4-h8")
  tab.reload()
  tab.click("Undo")
  expect state_of(tab, "H8") == "blank" and tab.count(css(".spot[aria-description*=ink]")) == 16
  tab.click("Restart")
  tab.reload()
  expect tab.count(css(".spot[aria-description=blank]")) == 64 and tab.is_disabled("Undo")
}

test "a hint that gave up doesn't say that par is lost" {
  tab = open_tab("/?page=8-4-d7-d8-e6-y5-y4-f5-x3-y2-y6-c2")
  play(tab, "d8")
  tab.click("Hint")
  expect not tab.has_text(role(:status), "no way to make par")
  expect tab.has_text(role(:status), "You may still make par")
    and tab.is_visible("Take back 1 move")
  play(tab, "d7-e6-y5-y4-f5-x3-y2-y6-c2")
  expect tab.is_visible("That’s par, and it earns the gold leaf.")
}

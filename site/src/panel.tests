import test_tabs { css, open_tab, role }
import ./player { play, state_of, tally }

with test_tabs

test "the tally and the track follow the moves" {
  tab = open_tab("/")
  expect tab.texts(css(".tally dt")) == ["Moves", "Par", "To fill", "Dries in"]
  expect tally(tab) == "0 5 12 4" and tab.count(css(".track li")) == 5
  play(tab, "c1-b2-y3")
  expect tally(tab) == "3 5 8 4" and tab.count(css(".track li")) == 5
  expect tab.texts(css(".track .made")) == ["C1", "B2", "3|4"]
}

test "a page that's finished in par earns gold, and takes no more moves" {
  tab = open_tab("/")
  play(tab, "f4-e5-d6-y3")
  expect not tab.has_text(role(:status), "Finished")
  play(tab, "x3")
  expect tab.is_visible("Finished in 5 moves.")
  expect tab.is_visible("That’s par, and it earns the gold leaf.")
  play(tab, "a1")
  expect tally(tab) == "5 5 0 4" and state_of(tab, "A1") == "blank"
}

test "a page can be finished over par" {
  tab = open_tab("/")
  play(tab, "c1-x3-y3-b2-a3-x3-y3")
  expect tab.is_visible("Finished in 7 moves.") and tab.count(css(".track .late")) == 2
  expect tab.is_visible("A lazier scribe would take 5, and earn the gold leaf.")
}

test "the warning comes with the move that blots, and stays until that's taken back" {
  tab = open_tab("/")
  play(tab, "c1")
  expect tab.count(role(:alert)) == 0
  play(tab, "x2")
  expect tab.has_text(role(:alert), "Ink outside the pattern, at B1!")
  play(tab, "y3")
  expect tab.has_text(role(:alert), "Ink outside the pattern, at B1 and B6!")
  play(tab, "x3")
  expect tab.has_text(role(:alert), "Ink outside the pattern, on 4 squares!")
  tab.click("Go back to before the blot")
  expect tab.count(role(:alert)) == 0 and tally(tab) == "1 5 11 4"
  expect state_of(tab, "C1") == "ink, wet for 4"
}

test "covering the pattern doesn't finish a blotted page" {
  tab = open_tab("/")
  play(tab, "a1-c1-b2-a3-x3-y3")
  expect tally(tab) == "6 5 0 4" and tab.count(role(:alert)) == 1
  expect not tab.has_text(css("main"), "Finished")
}

test "Undo and Redo restore the wetness, and a restart can be undone" {
  tab = open_tab("/")
  expect tab.is_disabled("Undo") and tab.is_disabled("Redo") and tab.is_disabled("Restart")
  play(tab, "c1-x3")
  tab.click("Undo")
  expect state_of(tab, "C1") == "ink, wet for 4" and state_of(tab, "D1") == "needs ink"
  tab.click("Redo")
  tab.click("Restart")
  expect tally(tab) == "0 5 12 4"
  tab.click("Undo")
  expect state_of(tab, "D1") == "ink, wet for 3"
  play(tab, "b2")
  expect tab.is_disabled("Redo")
}

test "the advice says when nothing is left to print" {
  tab = open_tab("/")
  play(tab, "c1-x3-x3-x3")
  expect not tab.has_text(role(:status), "All the ink is dry")
  play(tab, "x3")
  expect tab.has_text(role(:status), "All the ink is dry")
}

test "a hint names a move and marks its button, until the page changes" {
  tab = open_tab("/")
  tab.click("Hint")
  expect tab.is_visible("Ink C1.") and tab.name_of(css(".hinted")) == "Ink C1"
  play(tab, "f4-e5-d6-y3")
  expect tab.count(css(".hinted")) == 0
  tab.click("Hint")
  expect tab.name_of(css(".hinted")) == "Fold between columns C and D"
  tab.click("Undo")
  expect tab.count(css(".hinted")) == 0
}

test "a hint offers to take back just the moves that lost par" {
  tab = open_tab("/")
  play(tab, "f4-e5-y3-x3")
  tab.click("Hint")
  expect tab.has_text(role(:status), "no way to make par")
  tab.click("Take back 2 moves")
  expect tab.texts(css(".track .made")) == ["F4", "E5"]
}

test "the candle burns down with each move, and goes out after par" {
  tab = open_tab("/")
  tab.resize(1366, 800)
  play(tab, "c1-c1")
  expect (tab.attribute(css(".candle"), "style") else "").contains("0.6")
  play(tab, "c1-c1-c1")
  expect tab.count(css(".candle.out")) == 0
  play(tab, "c1")
  expect tab.count(css(".candle.out")) == 1
}

test "a reload keeps a puzzle's moves, and leaves the blank page's moves alone" {
  tab = open_tab("/?page=blank")
  play(tab, "h8")
  tab.visit("/?page=garden")
  play(tab, "a1-x2")
  tab.reload()
  expect tally(tab) == "2 5 14 4"
  tab.click("Blank page")
  expect tab.texts(css(".track .made")) == ["H8"]
}

test "a hint costs nothing" {
  tab = open_tab("/")
  for _ in 0..5 {
    tab.click("Hint")
    tab.click(css(".hinted"))
  }

  tab.click("The book")
  expect tab.texts(css("dialog small"))[0] == "Gold, in 5"
}

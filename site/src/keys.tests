import test_tabs { css, open_tab, role }
import ./player { play, tally }

with test_tabs

test "a page can be played with only the keyboard" {
  tab = open_tab("/")
  tab.focus("Ink A1")
  for key in "left up down down enter up right enter up right enter shift+up".words() {
    tab.press(key.utf8_lossy())
  }

  expect tab.texts(css(".track .made")) == ["A3", "B2", "C1"]
  expect tab.count(css(".spot[tabindex='0']")) == 1 and tab.is_focused(css(".spot[tabindex='0']"))
  for key in ["shift+right", "down", "down", "down", "shift+up"] { tab.press(key) }
  expect tab.is_visible("Finished in 5 moves.")
}

test "the shortcuts do what the rules say, but not behind a dialog" {
  tab = open_tab("/")
  play(tab, "c1-b2")
  tab.press("ctrl+z")
  expect tally(tab) == "1 5 11 4"
  tab.press("ctrl+shift+z")
  tab.press("h")
  expect tab.is_visible("Ink A3.")
  tab.press("?")
  expect tab.is_visible(role(:dialog, "How to play"))
  tab.press("r")
  tab.press("escape")
  expect tally(tab) == "2 5 10 4"
  tab.press("r")
  expect tally(tab) == "0 5 12 4"
  tab.press("b")
  expect tab.is_visible(role(:dialog, "The book"))
}

test "the keys stop at the page's edge, and don't fold along it" {
  tab = open_tab("/")
  tab.focus("Ink F6")
  for key in ["shift+right", "shift+down", "right", "down"] { tab.press(key) }
  expect tally(tab) == "0 5 12 4" and tab.is_focused("Ink F6")
}

import test_tabs { css, open_tab }
import ./player { play, score_of }

with test_tabs

const wreath_key = "before-the-ink-dries-best/wreath"

test "a finish doesn't replace a better score that the tab never heard of" {
  tab = open_tab("/?page=wreath")
  tab.store(:local, wreath_key, "5", is_heard: false)
  play(tab, "x3-c1-b2-a3-x3-y3")
  tab.reload()
  expect score_of(tab, :wreath) == "Gold, in 5"
}

test "a score shows at once when a tab that still has the earlier version saves it" {
  tab = open_tab("/?page=wreath")
  play(tab, "c1-b2-a3-x3-y3")
  tab.store(:local, "before-the-ink-dries", `{"fewest_moves":{"wreath":9,"beetle":6}}`)
  expect score_of(tab, :wreath) == "Gold, in 5" and score_of(tab, :beetle) == "Best 6, par 5"
}

test "a score that can't be read is ignored, and harms no other" {
  tab = open_tab("/?page=beetle")
  play(tab, "c3-a1-b2-x3-y3")
  tab.store(:local, each(wreath_key, "before-the-ink-dries"), "[")
  tab.visit("/?page=wreath")
  expect score_of(tab, :wreath) == "Par 5" and score_of(tab, :beetle) == "Gold, in 5"
  play(tab, "c1-b2-a3-x3-y3")
  tab.reload()
  expect score_of(tab, :wreath) == "Gold, in 5"
}

test "a score that the browser won't save lasts until a reload, and the page says so" {
  tab = open_tab("/?page=wreath")
  tab.set_storage_full(true)
  play(tab, "c1-b2-a3-x3-y3")
  expect tab.count(css("[data-kind=error]"), showing: "wouldn’t save your score") == 1
  expect score_of(tab, :wreath) == "Gold, in 5"
  tab.reload()
  expect score_of(tab, :wreath) == "Par 5"
}

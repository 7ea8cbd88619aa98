import test_tabs { BrowserTab, TestColor, css, open_tab, wait }
import ./player { play, score_of, tally, title }

with test_tabs

test "every page of the book can be finished in par" {
  set_time_limit(120s)
  folio = each(Folio.all)
  tab = open_tab("/?page={folio.name}")
  expect title(tab) == folio.title
  play(tab, folio.solution.split('-').list()[2..].join("-"))
  expect tab.is_visible("That’s par, and it earns the gold leaf.")
  expect tab.is_visible("Turn the page") == (folio != :carpet)
}

test "turning the page gives a clean one, and Back returns" {
  tab = open_tab("/")
  play(tab, "c1-b2-a3-x3-y3")
  tab.click("Turn the page")
  expect title(tab) == "Knot Garden" and tab.is_visible("Page 2 of 18")
  expect tally(tab) == "0 5 16 4" and tab.is_disabled("Undo")
  tab.back()
  expect title(tab) == "Laurel Wreath" and tally(tab) == "0 5 12 4"
}

test "the book keeps each page's best score, and opens at the first that's unfinished" {
  tab = open_tab("/")
  play(tab, "c1-b2-a3-x3-y3")
  tab.click("Restart")
  play(tab, "c1-c1-b2-a3-x3-y3")
  tab.visit("/?page=beetle")
  play(tab, "c3-c3-a1-b2-x3-y3")
  tab.visit("/")
  expect title(tab) == "Knot Garden"
  tab.click("The book")
  expect tab.is_visible("2 of 18 finished, 1 in gold")
  expect tab.texts(css("dialog small"))[..4] == ["Gold, in 5", "Par 5", "Best 6, par 5", "Par 6"]
  tab.click(css("dialog strong", text: "5. Tulip"))
  expect title(tab) == "Tulip" and tab.count(css("dialog")) == 0
}

test "a page that's blotted or unfinished gets no score" {
  tab = open_tab("/")
  play(tab, each("a1", "c1-b2-a3-x3", "a1-c1-b2-a3-x3-y3"))
  tab.click("The book")
  expect tab.is_visible("0 of 18 finished, 0 in gold")
  expect tab.texts(css("dialog small"))[0] == "Par 5"
  expect tab.stored_keys(:local) == ["before-the-ink-dries-kept/wreath"]
}

test "the scores that are already in people's browsers are still read" {
  tab = open_tab("/")
  tab.store(:local, "before-the-ink-dries", `{"fewest_moves":{"wreath":5,"garden":7}}`)
  tab.visit("/")
  expect title(tab) == "Stag Beetle"
  tab.click("The book")
  expect tab.texts(css("dialog small"))[..3] == ["Gold, in 5", "Best 7, par 5", "Par 5"]
}

test "a score from when they were all saved together is bettered, and never made worse" {
  tab = open_tab("/?page=beetle")
  tab.store(:local, "before-the-ink-dries", `{"fewest_moves":{"beetle":5,"garden":7}}`)
  play(tab, "x3-c3-a1-b2-x3-y3")
  expect tab.is_visible("Finished in 6 moves.")
  for (page, moves) in [("wreath", "c1-b2-a3-x3-y3"), ("garden", "a1-a1-a4-x2-x4-y4")] {
    tab.visit("/?page={page}")
    play(tab, moves)
  }

  tab.reload()
  expect score_of(tab, :beetle) == "Gold, in 5" and score_of(tab, :wreath) == "Gold, in 5"
  expect score_of(tab, :garden) == "Best 6, par 5"
}

test "two tabs keep each other's scores" {
  (first, second) = (open_tab("/?page=wreath"), open_tab("/?page=beetle"))
  play(first, "c1-b2-a3-x3")
  play(second, "c3-a1-b2-x3-y3")
  play(first, "y3")
  second.click("The book")
  expect second.is_visible("2 of 18 finished, 2 in gold")
}

test "an unknown address or damaged scores lead to the first page" {
  tab = open_tab("/")
  tab.store(:local, "before-the-ink-dries", "[not scores")
  tab.visit("/?page=nowhere")
  expect title(tab) == "Laurel Wreath"
}

// The color of a square in a miniature of a page that's 6 squares wide, with 1.2 more on each side.
fn miniature_color(tab: BrowserTab, folio: Folio, column: F64, row: F64) -> TestColor {
  canvas = css("dialog li:nth-child({folio.number()}) canvas")
  side = tab.bounding_box(canvas).width / 8.4
  tab.color_at(canvas, (column + 1.95) * side, (row + 1.45) * side)
}

test "the book shows a finished ornament in color, and the others in outline" {
  tab = open_tab("/")
  tab.set_frame_rate(4)
  play(tab, "c1-b2-a3-x3-y3")
  tab.click("The book")
  wait(1s)
  expect miniature_color(tab, :wreath, 1.0, 1.0).r < 120
  expect miniature_color(tab, :beetle, 1.0, 1.0).r > 180
}

import test_tabs { BrowserTab, css, open_blank_tab, open_tab, wait }
import ./player { play, tally }

with test_tabs

fn title(tab: BrowserTab) -> Text { tab.texts(css("main h2")).join("") }

test "every page of the book can be finished in par" {
  set_time_limit(120s)
  folio = each(Folio.all)
  tab = open_tab("/?page={folio.name}")
  expect title(tab) == folio.title
  play(tab, folio.solution.split('-').list()[2..].join("-"))
  expect tab.is_visible("That’s par, and it earns the gold leaf.")
  expect tab.is_visible("Turn the page") == (folio != :carpet)
}

test "turning the page gives a clean one, and Back returns" {
  tab = open_tab("/")
  play(tab, "c1-b2-a3-x3-y3")
  tab.click("Turn the page")
  expect title(tab) == "Knot Garden" and tab.is_visible("Page 2 of 18")
  expect tally(tab) == "0 5 16 4" and tab.is_disabled("Undo")
  tab.back()
  expect title(tab) == "Laurel Wreath" and tally(tab) == "0 5 12 4"
}

test "the book keeps each page's best score, and opens at the first that's unfinished" {
  tab = open_tab("/")
  play(tab, "c1-b2-a3-x3-y3")
  tab.click("Restart")
  play(tab, "c1-c1-b2-a3-x3-y3")
  tab.visit("/?page=beetle")
  play(tab, "c3-c3-a1-b2-x3-y3")
  tab.visit("/")
  expect title(tab) == "Knot Garden"
  tab.click("The book")
  expect tab.is_visible("2 of 18 finished, 1 in gold")
  expect tab.texts(css("dialog small"))[..4] == ["Gold, in 5", "Par 5", "Best 6, par 5", "Par 6"]
  tab.click(css("dialog strong", text: "5. Tulip"))
  expect title(tab) == "Tulip" and tab.count(css("dialog")) == 0
}

test "two tabs keep each other's scores" {
  (first, second) = (open_tab("/?page=wreath"), open_tab("/?page=beetle"))
  play(first, "c1-b2-a3-x3")
  play(second, "c3-a1-b2-x3-y3")
  play(first, "y3")
  second.click("The book")
  expect second.is_visible("2 of 18 finished, 2 in gold")
}

test "an unknown address or damaged scores lead to the first page" {
  tab = open_tab("/")
  tab.store(:local, "before-the-ink-dries", "[not scores")
  tab.visit("/?page=nowhere")
  expect title(tab) == "Laurel Wreath"
}

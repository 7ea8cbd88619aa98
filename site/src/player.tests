// How the page tests make moves and read the board.
import clock { FakeClock }
import test_tabs { BrowserTab, TestColor, css, open_blank_tab, wait }
import time
import ./book { Folio }
import ./notation
import ./wording

// Clicks through moves such as "b1-x2".
pub fn play(tab: BrowserTab, moves: Str) {
  draft = notation.read("12-1-{moves}") else panic("the moves are misspelled")
  for move in draft.moves { tab.click(wording.move_label(move)) }
}

// Presses a move's token. The first move is number 1.
pub fn strike(tab: BrowserTab, number: Int) {
  tab.click(css(".token[aria-label^='Strike out move {number},']"))
}

pub fn state_of(tab: BrowserTab, square: Str) -> Text {
  tab.attribute("Ink {square}", "aria-description") else ""
}

// The color of the canvas at a point that's measured in squares.
pub fn color_at(tab: BrowserTab, size: Int, x: F64, y: F64) -> TestColor {
  canvas = tab.bounding_box(css(".board canvas"))
  squares = tab.bounding_box(css(".squares"))
  side = squares.width / F64(size)
  tab.color_at(
    css(".board canvas"),
    squares.x - canvas.x + x * side,
    squares.y - canvas.y + y * side,
  )
}

// What the canvas shows, row by row: "." for bare paper, "o" for the pattern's outline, "w" for wet
// ink, "d" for dry ink and "!" for a blot.
pub fn painted(tab: BrowserTab, size: Int) -> Text {
  var rows = List<Text>()
  for row in 0..size {
    // This point is inside every shape of mark, and clear of its number or its flower.
    rows.push(
      List
        .filled_by(size, column => look_of(color_at(tab, size, F64(column) + 0.73, F64(row) + 0.6)))
        .join("")
    )
  }

  rows.join(" ")
}

fn look_of(color: TestColor) -> Text {
  if color.b > color.r + 20 { return "w" }
  if color.r < 100 { return "d" }
  if color.g < 80 { return "!" }
  if color.b < 165 { "o" } else { "." }
}

// The moves made, par, the squares left to fill, and how long the ink stays wet.
pub fn tally(tab: BrowserTab) -> Text { tab.texts(css(".tally dd")).join(" ") }

// How many squares say this of themselves, such as "dry ink".
pub fn count_of(tab: BrowserTab, state: Str) -> Int {
  tab.count(css(".spot[aria-description='{state}']"))
}

// Goes to a page of the book without a reload.
pub fn turn_to(tab: BrowserTab, folio: Folio) {
  tab.click("The book")
  tab.click(css("dialog strong", text: "{folio.number()}. {folio.title}"))
}

// What the book says under a page, such as "Gold, in 5".
pub fn score_of(tab: BrowserTab, folio: Folio) -> Text {
  tab.click("The book")
  score = tab.texts(css("dialog small"))[Int(folio)]
  tab.click("Close")
  score
}

fn moment(text: Str) -> Moment { time.parse(text) else panic("the time is misspelled") }

pub fn clock_at(text: Str) -> FakeClock { FakeClock { ms: moment(text).ms() } }

pub fn wait_until(text: Str) { wait(moment(text) - Clock.now()) }

// Each zone has a device of its own. It doesn't animate, so that days can go by quickly.
pub fn device_in(zone: Str, address: Str = "/") -> BrowserTab {
  tab = open_blank_tab(browser: zone)
  tab.set_time_zone(zone)
  tab.set_reduced_motion(true)
  tab.visit(address)
  tab
}

pub fn title(tab: BrowserTab) -> Text { tab.texts(css("main h2")).join("") }

// Makes the moves that the hints give, until the page is finished or it has made `most`.
pub fn follow_hints(tab: BrowserTab, most: Int = 10) {
  for _ in 0..most {
    if tab.is_disabled("Hint") { return }
    tab.click("Hint")
    tab.click(css(".hinted"))
  }
}

import test_tabs { BrowserTab, css, open_tab, wait }
import ./player { color_at, painted, play, state_of }

with test_tabs

test "the canvas shows the pattern, wet ink, dry ink and blots where they are" {
  tab = open_tab("/")
  wait(100ms)
  expect painted(tab, 6) == "..oo.. .o..o. o....o o....o .o..o. ..oo.."
  play(tab, "c1-x3-b2-a3-a6-y3")
  wait(2s)
  expect painted(tab, 6) == "!.dd.. .w..o. w....o w....o .w..o. !.oo.."
}

test "each square says what it holds" {
  tab = open_tab("/")
  tab.click("Ink C1")
  tab.click("Fold between columns C and D")
  tab.click("Ink A1")
  tab.click("Ink B2")
  expect state_of(tab, "D1") == "ink, wet for 1" and state_of(tab, "A1") == "blot, wet for 3"
  tab.click("Fold between rows 1 and 2")
  expect state_of(tab, "D1") == "dry ink" and state_of(tab, "D2") == "dry blot"
  expect state_of(tab, "B2") == "ink, wet for 3"
  expect state_of(tab, "E2") == "needs ink" and state_of(tab, "F1") == "blank"
}

// Which of some points in A1 are wholly covered by its number. One on its edge would take on the
// color of the ink, which depends on more than the wetness.
fn numeral(tab: BrowserTab) -> List<Bool> {
  wait(1s)
  List.filled_by(
    30,
    at => color_at(tab, 4, 0.42 + 0.04 * F64(at % 5), 0.38 + 0.05 * F64(at / 5)).r == 255,
  )
}

test "a mark's number counts down as it dries" {
  tab = open_tab("/?page=4-3-a1-d4")
  tab.set_frame_rate(4)
  play(tab, "a1")
  three = numeral(tab)
  play(tab, "d4")
  two = numeral(tab)
  tab.visit("/?page=4-2-a1-d4")
  play(tab, "a1")
  expect two == numeral(tab) and two != three
}

test "each tab is at the end of its own line" {
  tab = open_tab("/")
  squares = tab.bounding_box(css(".squares"))
  across = tab.bounding_box("Fold between columns B and C")
  down = tab.bounding_box("Fold between rows 5 and 6")
  expect (across.x + across.width / 2.0 - squares.x - squares.width * 2.0 / 6.0).abs() < 1.0
  expect (down.y + down.height / 2.0 - squares.y - squares.height * 5.0 / 6.0).abs() < 1.0
}

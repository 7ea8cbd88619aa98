import test_tabs { open_tab, wait }
import ./player { painted, play, state_of }

with test_tabs

test "the canvas shows the pattern, wet ink, dry ink and blots where they are" {
  tab = open_tab("/")
  wait(100ms)
  expect painted(tab, 6) == "..oo.. .o..o. o....o o....o .o..o. ..oo.."
  play(tab, "c1-x3-b2-a3-a6-y3")
  wait(2s)
  expect painted(tab, 6) == "!.dd.. .w..o. w....o w....o .w..o. !.oo.."
}

test "each square says what it holds" {
  tab = open_tab("/")
  tab.click("Ink C1")
  tab.click("Fold between columns C and D")
  tab.click("Ink A1")
  tab.click("Ink B2")
  expect state_of(tab, "D1") == "ink, wet for 1" and state_of(tab, "A1") == "blot, wet for 3"
  tab.click("Fold between rows 1 and 2")
  expect state_of(tab, "D1") == "dry ink" and state_of(tab, "D2") == "dry blot"
  expect state_of(tab, "B2") == "ink, wet for 3"
  expect state_of(tab, "E2") == "needs ink" and state_of(tab, "F1") == "blank"
}

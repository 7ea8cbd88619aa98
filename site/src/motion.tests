import test_tabs { open_tab, wait }
import ./player { color_at, painted, play, tally }

with test_tabs

test "a fold lifts the smaller side off the desk, and lays it back with its prints" {
  tab = open_tab("/")
  play(tab, "b2-y4")
  wait(450ms)
  expect color_at(tab, 6, 3.0, 5.5).a < 128 and color_at(tab, 6, 3.0, 0.5).a == 255
  wait(600ms)
  play(tab, "x3")
  wait(450ms)
  expect color_at(tab, 6, 0.5, 3.0).a < 128 and color_at(tab, 6, 5.5, 3.0).a == 255
  wait(600ms)
  expect painted(tab, 6) == "..oo.. .w..w. o....o o....o .o..o. ..oo.."
}

test "a move or an Undo in the middle of a fold isn't lost" {
  tab = open_tab("/")
  play(tab, "b2-x3")
  wait(200ms)
  play(tab, "y3")
  wait(200ms)
  expect tally(tab) == "3 5 8 4"
  tab.click("Undo")
  wait(50ms)
  expect painted(tab, 6) == "..oo.. .w..w. o....o o....o .o..o. ..oo.."
}

test "nothing swings for someone who has asked for less motion" {
  tab = open_tab("/")
  tab.set_reduced_motion(true)
  play(tab, "b2-x3")
  wait(100ms)
  expect painted(tab, 6) == "..oo.. .w..w. o....o o....o .o..o. ..oo.."
}

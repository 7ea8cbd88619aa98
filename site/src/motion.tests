import test_tabs { BrowserTab, open_tab, wait }
import ./player { color_at, painted, play, tally }

with test_tabs

test "a fold lifts the smaller side off the desk, and lays it back with its prints" {
  tab = open_tab("/")
  play(tab, "b2-y4")
  wait(450ms)
  expect color_at(tab, 6, 3.0, 5.5).a < 128 and color_at(tab, 6, 3.0, 0.5).a == 255
  wait(600ms)
  play(tab, "x3")
  wait(450ms)
  expect color_at(tab, 6, 0.5, 3.0).a < 128 and color_at(tab, 6, 5.5, 3.0).a == 255
  wait(600ms)
  expect painted(tab, 6) == "..oo.. .w..w. o....o o....o .o..o. ..oo.."
}

test "a move or an Undo in the middle of a fold isn't lost" {
  tab = open_tab("/")
  play(tab, "b2-x3")
  wait(200ms)
  play(tab, "y3")
  wait(200ms)
  expect tally(tab) == "3 5 8 4"
  tab.click("Undo")
  wait(50ms)
  expect painted(tab, 6) == "..oo.. .w..w. o....o o....o .o..o. ..oo.."
}

test "nothing swings for someone who has asked for less motion" {
  tab = open_tab("/")
  tab.set_reduced_motion(true)
  play(tab, "b2-x3")
  wait(100ms)
  expect painted(tab, 6) == "..oo.. .w..w. o....o o....o .o..o. ..oo.."
}

// This is a point on the right edge of the mark at A3.
fn has_gold_edge(tab: BrowserTab) -> Bool {
  edge = color_at(tab, 6, 0.95, 2.5)
  edge.r > 180 and edge.r > edge.b + 60
}

test "a finished page is colored in, with gold only at par, until it's undone" {
  tab = open_tab("/")
  tab.set_frame_rate(10)
  is_par = each(true, false)
  play(tab, if is_par { "c1-b2-a3-x3-y3" } else { "c1-c1-b2-a3-x3-y3" })
  wait(3s)
  leaf = color_at(tab, 6, 1.8, 1.25)
  expect leaf.g > leaf.r + 40 and leaf.g > leaf.b
  expect has_gold_edge(tab) == is_par
  tab.click("Undo")
  wait(200ms)
  expect painted(tab, 6) == "..ww.. .w..w. w....w o....o .o..o. ..oo.."
}

test "a print isn't there as the page closes, and is as it opens" {
  tab = open_tab("/")
  play(tab, "b2-x3")
  wait(100ms)
  expect color_at(tab, 6, 4.73, 1.6).r > 200
  wait(700ms)
  expect color_at(tab, 6, 4.73, 1.6).r < 100
}

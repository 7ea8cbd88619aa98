import test_tabs { BrowserTab, css, open_blank_tab, open_tab, wait }
import ./player { color_at }

with test_tabs

fn moves(tab: BrowserTab) -> List<Text> { tab.texts(css(".track .made")) }

fn point_at_square(tab: BrowserTab, column: F64, row: F64) {
  side = tab.bounding_box(css(".squares")).width / 6.0
  tab.point_at(css(".squares"), (column + 0.5) * side, (row + 0.5) * side)
}

test "hovering over a tab shows the prints and the blots to come, and makes no move" {
  tab = open_tab("/")
  tab.click("Ink B2")
  tab.hover("Fold between columns C and D")
  wait(400ms)
  print = color_at(tab, 6, 4.5, 1.5)
  expect print.b > print.r
  tab.hover("Fold between columns B and C")
  wait(50ms)
  expect color_at(tab, 6, 2.5, 1.5).g < 80 and color_at(tab, 6, 4.5, 1.5).r > 200
  tab.hover(css("h1"))
  wait(50ms)
  expect color_at(tab, 6, 2.5, 1.5).g > 200 and moves(tab) == ["B2"]
}

test "dragging a square onto another folds the page, and inks nothing" {
  tab = open_tab("/")
  tab.drag("Ink B2", "Ink E2")
  tab.drag("Ink A6", "Ink A3")
  tab.click("Ink C1")
  expect moves(tab) == ["C|D", "4|5", "C1"]
}

test "a drag is called off by going back, or by leaving the paper" {
  tab = open_tab("/")
  point_at_square(tab, 1.0, 1.0)
  tab.pointer_down()
  point_at_square(tab, 4.0, 1.0)
  if each(true, false) { point_at_square(tab, 1.0, 1.0) } else { tab.hover(css("h1")) }
  tab.pointer_up()
  expect moves(tab).is_empty()
}

test "a finger inks and folds, but not if the browser interrupts it" {
  tab = open_blank_tab()
  tab.add_touch_screen()
  tab.visit("/")
  side = tab.bounding_box(css(".squares")).width / 6.0
  tab.finger_down(css(".squares"), 1.5 * side, 1.5 * side)
  tab.finger_move(css(".squares"), 4.5 * side, 1.5 * side)
  tab.cancel_touch()
  tab.tap("Ink B2")
  tab.finger_down(css(".squares"), 1.5 * side, 1.5 * side)
  tab.finger_move(css(".squares"), 1.5 * side, 4.5 * side)
  tab.finger_up()
  expect moves(tab) == ["B2", "3|4"]
}

test "a drag is called off by Escape, or by a change to the page" {
  tab = open_tab("/")
  tab.click("Ink C1")
  point_at_square(tab, 1.0, 1.0)
  tab.pointer_down()
  point_at_square(tab, 4.0, 1.0)
  (key, left) = each(("escape", 1), ("r", 0))
  tab.press(key)
  tab.pointer_up()
  expect moves(tab).size == left
}

test "a second finger doesn't end a drag by lifting, and a pinch makes no move" {
  tab = open_blank_tab()
  tab.add_touch_screen()
  tab.visit("/")
  side = tab.bounding_box(css(".squares")).width / 6.0
  is_pinch = each(true, false)
  tab.finger_down(css(".squares"), 0.5 * side, 0.5 * side, finger: 2)
  tab.finger_down(css(".squares"), 1.5 * side, 1.5 * side)
  if not is_pinch { tab.finger_up(finger: 2) }
  tab.finger_move(css(".squares"), 1.5 * side, 4.5 * side)
  tab.finger_up()
  if is_pinch { tab.finger_up(finger: 2) }
  expect moves(tab) == if is_pinch { [] } else { ["3|4"] }
}

test "a fold isn't previewed once its tab has gone with the paper" {
  tab = open_tab("/?page=blank")
  tab.type("Paper", "6 by 6")
  tab.click("Undo")
  tab.focus("Fold between columns F and G")
  tab.press("ctrl+shift+z")
  wait(100ms)

  // The preview's dashed line would run down the grid's right edge.
  expect List.filled_by(8, at => color_at(tab, 6, 6.0, 2.0 + 0.03 * F64(at))).all(it => it.g > 150)
}

test "a drag with Ctrl held doesn't ink the square where it began" {
  tab = open_tab("/")
  tab.key_down("ctrl")
  tab.drag("Ink B2", "Ink E2")
  expect moves(tab).is_empty()
}

// On a Mac, a press with Ctrl opens a menu.
test "a click inks and a drag folds, whatever came before and whichever key but Ctrl is held" {
  set_time_limit(120s)
  tab = open_tab("/?page=blank")
  var expected = List<Text>()
  for key in ["ctrl", "shift", "alt", "meta"] {
    // Each kind of gesture comes after each kind.
    for is_drag in [false, false, true, true, false] {
      tab.key_down(key)
      if is_drag { tab.drag("Ink B2", "Ink E2") } else { tab.click("Ink B2") }
      tab.key_up(key)
      if key != "ctrl" {
        expected.push(if is_drag { "C|D" } else { "B2" })
      }

      expect moves(tab) == expected
    }
  }
}

import test_tabs { BrowserTab, css, open_tab, role }
import ./player { play }

with test_tabs

test "muting outlasts a reload" {
  tab = open_tab("/")
  tab.click("Mute")
  tab.reload()
  tab.click("Unmute")
  expect tab.is_visible("Mute")
}

fn shows_page_and_warning(tab: BrowserTab, width: Int, height: Int) -> Bool {
  [css(".board"), role(:alert)].all(part => {
    box = tab.bounding_box(part)
    box.x >= 0.0
      and box.x + box.width <= F64(width)
      and box.y >= 0.0
      and box.y + box.height <= F64(height)
  })
}

test "on a phone or a tablet, the whole page and its warning are in sight together" {
  (width, height) = each((320, 640), (375, 553), (375, 700), (568, 320), (780, 370), (820, 1180))
  tab = open_tab("/?page=carpet")
  tab.resize(width, height)
  play(tab, "b1")
  expect shows_page_and_warning(tab, width, height)
  expect tab.is_visible("1 move, par 8") == (height > width)
}

// These sizes lie on both sides of each change of layout. The page has the book's longest note, and
// two blots make the longest warning.
test "on a screen of any shape, the whole page and its warning are in sight together" {
  set_time_limit(120s)
  tab = open_tab("/?page=wreath")
  play(tab, "a1-b1")
  var cut_off = List<Text>()
  for width in [320, 360, 414, 480, 568, 600, 667, 820, 1366] {
    for height in [280, 320, 400, 454, 480, 481, 553, 620, 621, 700, 720, 1180] {
      if width < 568 and height < 454 { continue }  // No phone is this small.
      tab.resize(width, height)
      if not shows_page_and_warning(tab, width, height) { cut_off.push("{width} by {height}") }
    }
  }

  expect cut_off == []
}

test "nothing that's pressed at random breaks the page" {
  set_time_limit(120s)
  tab = open_tab(each("/", "/?page=blank", "/?page=2-1-a1-x1"))
  tab.set_frame_rate(4)
  tab.run_random_steps(60)
}

import test_tabs { css, open_tab, role }
import ./player { play }

with test_tabs

test "muting outlasts a reload" {
  tab = open_tab("/")
  tab.click("Mute")
  tab.reload()
  tab.click("Unmute")
  expect tab.is_visible("Mute")
}

test "on a phone or a tablet, the whole page and its warning are in sight together" {
  (width, height) = each((320, 640), (375, 553), (375, 700), (568, 320), (780, 370), (820, 1180))
  tab = open_tab("/?page=carpet")
  tab.resize(width, height)
  play(tab, "b1")
  for part in [css(".board"), role(:alert)] {
    box = tab.bounding_box(part)
    expect box.x >= 0.0 and box.x + box.width <= F64(width)
    expect box.y >= 0.0 and box.y + box.height <= F64(height)
  }

  expect tab.is_visible("1 move, par 8") == (height > width)
}

test "nothing that's pressed at random breaks the page" {
  set_time_limit(120s)
  tab = open_tab(each("/", "/?page=blank", "/?page=2-1-a1-x1"))
  tab.set_frame_rate(4)
  tab.run_random_steps(60)
}

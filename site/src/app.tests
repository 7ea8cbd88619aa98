import test_tabs { BoundingBox, BrowserTab, css, open_blank_tab, open_tab, role, wait }
import ./player { clock_at, follow_hints, play, wait_until }

with test_tabs

test "muting outlasts a reload" {
  tab = open_tab("/")
  tab.click("Mute")
  tab.reload()
  tab.click("Unmute")
  expect tab.is_visible("Mute")
}

fn is_in_sight(box: BoundingBox, width: Int, height: Int) -> Bool {
  box.x >= 0.0
    and box.x + box.width <= F64(width)
    and box.y >= 0.0
    and box.y + box.height <= F64(height)
}

fn shows_page_and_warning(tab: BrowserTab, width: Int, height: Int) -> Bool {
  [css(".board"), role(:alert)].all(part => is_in_sight(tab.bounding_box(part), width, height))
}

test "on a phone or a tablet, the whole page and its warning are in sight together" {
  (width, height) = each((320, 640), (375, 553), (375, 700), (568, 320), (780, 370), (820, 1180))
  tab = open_tab("/?page=carpet")
  tab.resize(width, height)
  play(tab, "b1")
  expect shows_page_and_warning(tab, width, height)
  expect tab.is_visible("1 move, par 8") == (height > width)
}

// The page has the book's longest note. test/warnings_fit.py has longer warnings, and a wider font.
test "on a screen of any shape, the whole page and its warning are in sight together" {
  set_time_limit(120s)
  tab = open_tab("/?page=wreath")
  play(tab, "a1-b1")
  var cut_off = List<Text>()
  for width in [320, 360, 414, 480, 568, 600, 667, 820, 1366] {
    for height in [280, 320, 400, 454, 480, 481, 553, 620, 621, 700, 720, 1180] {
      if width < 568 and height < 454 { continue }  // No phone is this small.
      tab.resize(width, height)
      if not shows_page_and_warning(tab, width, height) { cut_off.push("{width} by {height}") }
    }
  }

  expect cut_off == []
}

// Whether everything that matches is in sight, with none on top of another.
fn all_fit(tab: BrowserTab, selector: Str, width: Int, height: Int) -> Bool {
  boxes = tab.bounding_boxes(css(selector)).filter(box => box.width > 0.0)
  boxes.all(box => is_in_sight(box, width, height) and boxes.count(it => it.overlaps(box)) == 1)
}

// This is the longest date, in a month that spreads over six weeks.
test "on a screen of any shape, the header, a commission and its calendar are in sight"
    with Clock = clock_at("2030-10-01T12:00:00Z") {
  set_time_limit(120s)
  tab = open_blank_tab()
  if each(true, false) { tab.add_touch_screen() }
  tab.visit("/?page=day-2030-09-25")
  play(tab, "a1-b1-a2-b2")
  screens = [
    (320, 454), (320, 621), (375, 553), (480, 481), (568, 280), (667, 320), (780, 370), (700, 481),
    (834, 480), (768, 1024), (1366, 720),
  ]
  var cut_off = List<Text>()
  for (width, height) in screens {
    tab.resize(width, height)
    if not shows_page_and_warning(tab, width, height)
        or not all_fit(
          tab,
          "h1, nav > *, .count, .calendar-button, .note, .board, .slip",
          width,
          height,
        ) {
      cut_off.push("the page, at {width} by {height}")
    }
  }

  tab.click("Calendar")
  for (width, height) in screens {
    tab.resize(width, height)
    leaf = tab.bounding_box(css(".leaf"))
    frame = tab.bounding_box(css(".calendar"))
    if leaf.y + leaf.height > frame.y + frame.height
        or not all_fit(tab, ".calendar :is(button, h2, dl, ul)", width, height) {
      cut_off.push("the calendar, at {width} by {height}")
    }
  }

  expect cut_off == []
}

// The second has the longest par and is finished late, and the third has the longest date.
test "finishing a commission in par leaves the candle and the tokens in sight, with no scroll bar"
    with Clock = clock_at("2027-01-09T00:00:00Z") {
  set_time_limit(120s)
  (today, date, par) = each(
    ("2027-01-09", "2027-01-09", 8),
    ("2027-01-11", "2027-01-10", 10),
    ("2030-09-25", "2030-09-25", 8),
  )
  wait_until("{today}T12:00:00Z")
  tab = open_blank_tab()
  if each(false, true) { tab.add_touch_screen() }
  tab.set_reduced_motion(true)
  tab.visit("/?page=day-{date}")
  follow_hints(tab)
  expect tab.is_visible("Finished in {par} moves.") and tab.count(css(".token")) == par

  // The second time round, the candle is new and the score still shows.
  for _ in 0..2 {
    for (width, height) in [(1366, 800), (1280, 720)] {
      tab.resize(width, height)
      wait(1s)
      expect tab.bounding_box(css("html")).height == F64(height)
      expect not tab.overflows_horizontally(css("html, .track, .token"))
      expect tab.bounding_box(css(".track")).height
        == tab.bounding_boxes(css(".track li"))[0].height
      expect tab.is_visible(css(".flame")) and tab.is_visible(css(".best"))
      expect all_fit(tab, ".board, .tally, .token, .best, .flame, .wax, .dish", width, height)
    }

    tab.reload()
  }
}

test "wherever the candle shows, it has some wax to burn" {
  tab = open_tab("/?page=wreath")
  for (width, height) in [(800, 720), (1024, 768), (1280, 720), (1920, 1080)] {
    tab.resize(width, height)
    expect tab.bounding_box(css(".wax")).height > 40.0
  }
}

test "nothing that's pressed at random breaks the page" {
  set_time_limit(120s)
  tab = open_tab(each("/", "/?page=blank", "/?page=2-1-a1-x1", "/?page=day-2027-02-01"))
  tab.set_frame_rate(4)
  tab.run_random_steps(60)
}

import test_tabs { BrowserTab, css, open_blank_tab, role, wait }
import ./player { clock_at, device_in, follow_hints, tally, title, wait_until }

with test_tabs

fn month(tab: BrowserTab) -> Text { tab.texts(css(".calendar h2")).join("") }

// What the calendar says of a day, in words. It has to show as many icons.
fn marks(tab: BrowserTab, date: Str) -> Text {
  day = ".day[aria-label='{date}']"
  tab.click("Calendar")
  words = tab.attribute(css(day), "aria-description") else ""
  expect tab.count(css("{day} svg"))
    == if words.is_empty() { 0 } else { words.split(',').list().size }
  tab.click("Close")
  words
}

// The streak, and the longest run.
fn runs(tab: BrowserTab) -> Text {
  tab.click("Calendar")
  figures = tab.texts(css(".calendar dd")).join(" ")
  tab.click("Close")
  figures
}

fn finish_at(tab: BrowserTab, moment: Str) {
  wait_until(moment)
  tab.click("Today’s page")
  follow_hints(tab)
}

test "today's commission earns gold and a streak, and the book ignores it"
    with Clock = clock_at("2027-01-09T12:00:00Z") {
  tab = device_in("UTC")
  expect not tab.is_visible("Calendar")
  tab.click("Today’s page")
  expect tab.address() == "/?page=day-2027-01-09" and tab.count(css(".spot")) == 100
  expect runs(tab) == "0 0" and marks(tab, "9 January 2027") == ""
  follow_hints(tab)
  expect tab.is_visible("That’s par, and it earns the gold leaf.")
    and tab.is_visible("Streak: 1 day")
  tab.reload()
  expect tab.count(css(".track .made")) == 0 and marks(tab, "9 January 2027") == "Gold, On time"
  tab.click("Calendar")
  expect month(tab) == "January 2027" and tab.count(css(".day")) == 31
  expect tab.count(css(".day:enabled")) == 9 and tab.is_disabled("10 January 2027")
  expect tab.is_disabled("Previous month") and tab.is_disabled("Next month")
  tab.click("Close")
  tab.click("The book")
  expect tab.is_visible("0 of 18 finished, 0 in gold")
}

test "a missed day ends the streak, and a late finish doesn't mend it"
    with Clock = clock_at("2027-01-04T08:00:00Z") {
  set_time_limit(120s)
  tab = device_in("UTC")
  for day in 4..=6 { finish_at(tab, "2027-01-0{day}T12:00:00Z") }
  wait_until("2027-01-07T12:00:00Z")
  expect runs(tab) == "3 3"
  wait_until("2027-01-08T12:00:00Z")
  expect runs(tab) == "0 3"
  tab.click("Choose a day")
  tab.click("7 January 2027")
  follow_hints(tab)
  expect marks(tab, "7 January 2027") == "Gold" and runs(tab) == "0 3"
  finish_at(tab, "2027-01-08T13:00:00Z")
  expect tab.is_visible("Streak: 1 day") and runs(tab) == "1 3"
}

test "a last move that's made after midnight earns gold, but isn't on time"
    with Clock = clock_at("2027-01-11T23:58:00Z") {
  tab = device_in("UTC", "/?page=day-2027-01-11")
  follow_hints(tab, most: 5)
  before = tally(tab)
  tab.click("Calendar")
  expect before.starts_with("5 6 ") and tab.is_disabled("12 January 2027")
  wait_until("2027-01-12T00:01:00Z")
  expect tab.is_enabled("12 January 2027")
  tab.click("Close")
  expect title(tab) == "11 January 2027" and tally(tab) == before
  follow_hints(tab, most: 1)
  expect marks(tab, "11 January 2027") == "Gold" and runs(tab) == "0 0"
  tab.click("Today’s page")
  expect title(tab) == "12 January 2027"
}

test "a day stays on time through Undo, and a later game can still earn its gold"
    with Clock = clock_at("2027-01-12T12:00:00Z") {
  tab = device_in("UTC", "/?page=day-2027-01-12")
  player.play(tab, "d2-d2-b1-y3-f3-x3-y2")
  expect tab.is_visible("A lazier scribe would take 6, and earn the gold leaf.")
  expect tab.is_visible("Streak: 1 day") and tab.is_visible("Best 7, par 6, on time")
  tab.click("Undo")
  tab.reload()
  expect marks(tab, "12 January 2027") == "Finished, On time, Half-played"
  wait_until("2027-01-13T12:00:00Z")
  tab.click("Restart")
  follow_hints(tab)
  expect marks(tab, "12 January 2027") == "Gold, On time" and runs(tab) == "1 1"
}

test "the streak runs on through a change of the clocks, and through a leap day"
    with Clock = clock_at("2027-03-13T12:00:00Z") {
  set_time_limit(120s)
  tab = device_in("America/New_York")
  finish_at(tab, "2027-03-13T23:30:00-05:00")
  finish_at(tab, "2027-03-14T23:30:00-04:00")
  finish_at(tab, "2027-03-15T00:30:00-04:00")
  expect title(tab) == "15 March 2027" and runs(tab) == "3 3"
  for date in ["02-28", "02-29", "03-01"] { finish_at(tab, "2028-{date}T23:30:00-05:00") }
  expect title(tab) == "1 March 2028" and runs(tab) == "3 3"
}

test "the calendar turns from January 2027 to this month, and its weeks begin on Monday" {
  tab = open_blank_tab()
  tab.add_touch_screen()
  tab.visit("/?page=day-2027-02-10")
  tab.tap("Calendar")
  expect month(tab) == "February 2027" and tab.count(css(".day:enabled")) == 28
  tab.tap("Next month")
  expect month(tab) == "March 2027" and tab.is_disabled("Next month")
  for _ in 0..2 { tab.tap("Previous month") }
  expect month(tab) == "January 2027" and tab.is_disabled("Previous month")
  expect tab.texts(css(".days > span")).join(" ") == "Mon Tue Wed Thu Fri Sat Sun"
  columns = tab.bounding_boxes(css(".days > span"))
  for at, day in tab.bounding_boxes(css(".day")) { expect day.x == columns[(at + 4) % 7].x }
  tab.tap("31 January 2027")
  expect title(tab) == "31 January 2027" and tab.count(css("dialog")) == 0
}

test "the keys reach any day that has come, and no other" {
  tab = device_in("UTC", "/?page=day-2027-01-30")
  tab.press_in("Calendar", "enter")
  expect tab.is_focused("30 January 2027")
  for key in ["down", "left", "left", "right"] { tab.press(key) }
  expect month(tab) == "February 2027" and tab.is_focused("5 February 2027")
  tab.press_in("Previous month", "enter")
  expect tab.is_focused("31 January 2027")
  for _ in 0..5 { tab.press("up") }
  expect tab.is_focused("1 January 2027")
  for _ in 0..10 { tab.press("down") }
  expect tab.is_focused("1 March 2027")
  tab.press("enter")
  expect title(tab) == "1 March 2027" and tab.count(css("dialog")) == 0
}

test "Back closes the calendar for good" {
  tab = device_in("UTC")
  tab.click("Today’s page")
  tab.click("Calendar")
  tab.back()
  tab.forward()
  expect title(tab) == "1 March 2027" and tab.count(css("dialog")) == 0
}

test "an open calendar follows another tab, and ignores moves that can't be read" {
  (tab, other) =
    (device_in("UTC", "/?page=day-2027-02-01"), device_in("UTC", "/?page=day-2027-02-02"))
  tab.store(:local, "before-the-ink-dries-kept/day-2027-02-03", `{"draft":"12-4-a1"}`)
  tab.click("Calendar")
  follow_hints(other, most: 1)
  expect tab.texts(css(".day[aria-description='Half-played']")) == ["2"]
  follow_hints(other)
  expect tab.texts(css(".day:has(svg)")) == ["2"] and tab.texts(css(".day.gilded")) == ["2"]
}

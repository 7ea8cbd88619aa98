// Getting to a commission, by "Today's page" or by a link.
import test_tabs { BrowserTab, css, role }
import ./player { clock_at, device_in, follow_hints, play, tally, title, turn_to, wait_until }
import ./grid
import ./notation

with test_tabs

fn pattern(tab: BrowserTab) -> List<Text> {
  grid.squares(10).map(square => player.state_of(tab, notation.square_name(square)))
}

fn says(tab: BrowserTab, words: Str) -> Bool { tab.count(css(".toast"), showing: words) == 1 }

test "today is the device's own date, and a date's commission is the same everywhere"
    with Clock = clock_at("2027-01-10T23:30:00Z") {
  (west, east) = (device_in("America/Los_Angeles"), device_in("Pacific/Auckland"))
  for tab in [west, east] { tab.click("Today’s page") }
  expect west.address() == "/?page=day-2027-01-10" and west.count(css(".spot")) == 100
  expect east.address() == "/?page=day-2027-01-11" and east.count(css(".spot")) == 36
  expect title(west) == "10 January 2027" and west.is_visible("Sunday")
  east.visit("/?page=day-2027-01-10")
  expect pattern(east) == pattern(west) and tally(east) == tally(west)
  expect not says(east, "hasn’t arrived yet")
  west.visit("/?page=day-2027-01-11")
  expect says(west, "hasn’t arrived yet") and title(west) == "10 January 2027"
  expect west.address() == "/?page=day-2027-01-10"
}

test "midnight leaves the page on the desk, and today is read when it's pressed"
    with Clock = clock_at("2027-01-11T23:58:00Z") {
  tab = device_in("UTC")
  for _ in 0..2 { tab.click("Today’s page") }
  follow_hints(tab, most: 2)
  wait_until("2027-01-12T00:01:00Z")
  expect title(tab) == "11 January 2027" and tab.count(css(".track .made")) == 2
  tab.click("Today’s page")
  expect title(tab) == "12 January 2027" and tab.count(css(".track .made")) == 0
  tab.back()
  expect title(tab) == "11 January 2027" and tab.count(css(".track .made")) == 2
  tab.back()
  expect title(tab) == "Laurel Wreath"
}

test "a date that's malformed, doesn't exist or is before 2027 is a smudged link"
    with Clock = clock_at("2027-06-01T12:00:00Z") {
  tab = device_in("UTC", "/?page=day-{each("2027-02-30", "2026-12-31", "2027-1-9")}")
  expect says(tab, "That link is smudged") and title(tab) == "Laurel Wreath"
}

test "before 2027, the button and a link say when commissions begin"
    with Clock = clock_at("2026-12-31T23:59:00Z") {
  tab = device_in("UTC", "/?page=garden")
  play(tab, "a1")
  tab.click("Today’s page")
  expect says(tab, "Commissions begin on 1 January 2027.")
  expect title(tab) == "Knot Garden" and tally(tab) == "1 5 15 4"
  tab.visit("/?page=day-2027-01-01")
  expect says(tab, "Commissions begin on 1 January 2027.") and title(tab) == "Laurel Wreath"
  wait_until("2027-01-01T00:00:00Z")
  tab.click("Today’s page")
  expect title(tab) == "1 January 2027"
}

test "finishing the book's last page offers today's" {
  tab = device_in("UTC", "/?page=carpet")
  play(tab, "a1-j1-b2-c3-y3-y5-x3-x5")
  expect tab.is_visible("Make one of your own")
  tab.click(css(".slip button", text: "Today’s page"))
  expect title(tab) == "1 March 2027"
}

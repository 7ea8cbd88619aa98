import test_tabs { BrowserTab, css }
import ./player { device_in, follow_hints, play, score_of, tally, turn_to, wait_until }

with test_tabs

fn best(tab: BrowserTab) -> Text { tab.texts(css(".best")).join("") }

// Monday 1 March 2027, on which the tests' clock starts.
const key = "before-the-ink-dries-score/day-2027-03-01"
const address = "/?page=day-2027-03-01"

test "finishing today's commission shows the streak, and a late finish only earns its score" {
  tab = device_in("UTC", "/?page=day-2027-02-28")
  follow_hints(tab)
  expect best(tab) == "Gold, in 8" and tab.count(css(".streak")) == 0
  tab.click("Today’s page")
  expect best(tab) == ""
  follow_hints(tab)
  expect tab.is_visible("Streak: 1 day")
  tab.reload()
  expect best(tab) == "Gold, in 6, on time" and tab.count(css(".track .made")) == 0
  expect not tab.stored_keys(:local).any(saved => saved.starts_with("before-the-ink-dries-best/"))
  tab.visit("/")
  expect player.title(tab) == "Laurel Wreath"
}

test "two tabs keep each other's scores and moves, and the book's" {
  tabs = [address, "/?page=day-2027-02-23", "/?page=wreath"].map(page => device_in("UTC", page))
  for _ in 0..4 {
    for tab in tabs { follow_hints(tab, most: 1) }
  }

  for tab in tabs[..2] { follow_hints(tab) }
  expect tally(tabs[2]) == "4 5 6 4"
  follow_hints(tabs[2])
  for tab in tabs { tab.reload() }
  expect best(tabs[0]) == "Gold, in 6, on time" and best(tabs[1]) == "Gold, in 6"
  expect score_of(tabs[0], :wreath) == "Gold, in 5"
}

test "two tabs on one commission show the same moves, and then the same score" {
  (first, second) = (device_in("UTC", address), device_in("UTC", address))
  follow_hints(first, most: 2)
  expect tally(second) == tally(first)
  follow_hints(second)
  expect first.count(css(".track .made")) == 0 and best(first) == "Gold, in 6, on time"
}

test "a finish doesn't replace a better score that the tab never heard of" {
  tab = device_in("UTC", address)
  wait_until("2027-03-02T09:00:00Z")
  tab.store(:local, key, `{"fewest_moves":6,"is_on_time":true}`, is_heard: false)
  play(tab, "e2-e2-f5-c1-y3-x3-y2")
  tab.reload()
  expect best(tab) == "Gold, in 6, on time"
}

test "a score that can't be read is ignored, and harms no other" {
  tab = device_in("UTC", "/?page=wreath")
  play(tab, "c1-b2-a3-x3-y3")
  turn_to(tab, :garden)
  play(tab, "a1")
  yesterday = "before-the-ink-dries-score/day-2027-02-28"
  tab.store(:local, yesterday, `{"fewest_moves":12,"is_on_time":true}`)
  tab.store(:local, "before-the-ink-dries-score/wreath", `{"fewest_moves":1,"is_on_time":true}`)
  tab.store(:local, key, each("[", `{"fewest_moves":"5","is_on_time":true}`))
  tab.reload()
  expect tally(tab) == "1 5 15 4" and score_of(tab, :wreath) == "Gold, in 5"
  tab.click("Today’s page")
  expect best(tab) == ""
  follow_hints(tab)
  expect tab.is_visible("Streak: 2 days")
}

test "a score that the browser won't save lasts until a reload, and the page says so" {
  tab = device_in("UTC", address)
  tab.set_storage_full(true)
  follow_hints(tab)
  expect tab.count(css("[data-kind=error]"), showing: "wouldn’t save your score") == 1
  expect tab.is_visible("Streak: 1 day")
  tab.reload()
  expect best(tab) == ""
}

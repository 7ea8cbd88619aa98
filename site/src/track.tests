import test_tabs { BrowserTab, css, open_blank_tab, open_tab, role, wait }
import ./player { clock_at, count_of, painted, play, score_of, state_of, strike, tally }

with test_tabs

fn tokens(tab: BrowserTab) -> Text { tab.texts(css(".token")).join(" ") }

// Whether just these squares are wet for this many moves.
fn wet_for(tab: BrowserTab, moves: Int, squares: [Str]) -> Bool {
  state = "ink, wet for {moves}"
  count_of(tab, state) == squares.size and squares.all(square => state_of(tab, square) == state)
}

test "striking out a blot clears the warning, and is one step for Undo and Redo" {
  tab = open_tab("/?page=wreath")
  play(tab, "c1-a1-b2")
  expect tokens(tab) == "C1 A1 B2" and tab.has_text(role(:alert), "at A1!")
  tab.click("Strike out move 2, Ink A1")
  expect tab.count(role(:alert)) == 0 and tally(tab) == "2 5 10 4"
  expect wet_for(tab, 3, ["C1"]) and wet_for(tab, 4, ["B2"])
  expect (tab.attribute(css(".candle"), "style") else "").contains("0.6")
  tab.click("Undo")
  expect tokens(tab) == "C1 A1 B2" and tab.has_text(role(:alert), "at A1!")
  expect wet_for(tab, 2, ["C1"])
  tab.click("Redo")
  play(tab, "a3-x3-y3")
  expect tab.is_visible("Finished in 5 moves.") and score_of(tab, :wreath) == "Gold, in 5"
}

test "a fold can be struck out, or be left with nothing to print, and the hint goes" {
  tab = open_tab("/?page=wreath")
  play(tab, "c1-x3-b2-y3")
  expect tokens(tab) == "C1 C|D B2 3|4"
  tab.click("Hint")
  expect tab.has_text(role(:status), "The scribe")
  tab.click("Strike out move 2, Fold between columns C and D")
  expect not tab.has_text(role(:status), "The scribe") and tally(tab) == "3 5 8 4"
  expect wet_for(tab, 2, ["C1", "C6"]) and wet_for(tab, 3, ["B2", "B5"])
  tab.click("Undo")
  wait(1s)
  strike(tab, 1)
  expect tokens(tab) == "C|D B2 3|4" and tally(tab) == "3 5 10 4"
  expect painted(tab, 6) == "..oo.. .w..o. o....o o....o .w..o. ..oo.."
}

test "striking out a move of a finished page can blot it, and the gold stays" {
  tab = open_tab("/?page=beetle")
  play(tab, "c3-a1-b2-x3-y3")
  strike(tab, 3)
  for _ in 0..2 {
    expect tally(tab) == "4 5 4 3" and tab.has_text(role(:alert), "at C4 and D4!")
    expect score_of(tab, :beetle) == "Gold, in 5"
    tab.reload()
  }
}

test "what's left of a commission is in every tab, and is undone move by move after a reload"
    with Clock = clock_at("2027-01-11T12:00:00Z") {
  tabs = List.filled_by(2, _ => open_tab("/?page=day-2027-01-11"))
  play(tabs[0], "c5-e5-a4-x3")
  strike(tabs[0], 2)
  for tab in tabs {
    expect tokens(tab) == "C5 A4 C|D" and tally(tab) == "3 6 10 3"
    expect wet_for(tab, 1, ["C5", "D5"]) and wet_for(tab, 2, ["A4", "F4"])
    tab.click("Calendar")
    expect tab.attribute("11 January 2027", "aria-description") == "Half-played"
  }

  tabs[0].reload()
  tabs[0].click("Undo")
  expect tokens(tabs[0]) == "C5 A4" and wet_for(tabs[0], 2, ["C5"]) and wet_for(tabs[0], 3, ["A4"])
}

test "on the blank page, the dare follows what's left" {
  tab = open_tab("/?page=blank")
  play(tab, "a1-b2-x4-y4")
  strike(tab, 2)
  expect wet_for(tab, 2, ["A1", "H1", "A8", "H8"]) and count_of(tab, "blank") == 60
  tab.click("Copy a dare")
  expect (tab.copied() else "").ends_with("?page=8-4-a1-x4-y4")
}

test "a tap strikes out a move of a dare" {
  tab = open_blank_tab()
  tab.add_touch_screen()
  tab.visit("/?page=4-2-a1-x2-y2")
  play(tab, "a1-y2")
  tab.tap("Strike out move 2, Fold between rows 2 and 3")
  tab.reload()
  expect tokens(tab) == "A1" and tally(tab) == "1 3 3 2"
}

const first_token = ".track li:first-child .token"

test "a double click or a double tap strikes out one move, as one step" {
  is_touch = each(false, true)
  tab = open_blank_tab()
  if is_touch { tab.add_touch_screen() }
  tab.visit("/?page=wreath")
  play(tab, "c1-b2-a3-x3")
  if is_touch {
    tab.tap(css(first_token))
    wait(150ms)
    tab.tap(css(first_token))
  } else {
    tab.double_click(css(first_token))
  }

  expect tokens(tab) == "B2 A3 C|D" and tally(tab) == "3 5 8 4"
  expect wet_for(tab, 2, ["B2", "E2"]) and wet_for(tab, 3, ["A3", "F3"])
  tab.click("Undo")
  expect tokens(tab) == "C1 B2 A3 C|D"
}

test "clicks that are a second apart each strike out a move" {
  tab = open_tab("/?page=wreath")
  play(tab, "c1-b2-a3-x3")
  tab.click(css(first_token))
  wait(1s)
  tab.click(css(first_token))
  expect tokens(tab) == "A3 C|D" and tally(tab) == "2 5 10 4"
  for restored in ["B2 A3 C|D", "C1 B2 A3 C|D"] {
    tab.click("Undo")
    expect tokens(tab) == restored
  }
}

test "for a moment after a click strikes out, only the tokens ignore the pointer" {
  tab = open_tab("/?page=wreath")
  play(tab, "c1-b2-a3")
  strike(tab, 1)
  play(tab, "d1-x3")
  wait(600ms)
  strike(tab, 4)
  expect tokens(tab) == "B2 A3 D1 C|D"
  for key in ["enter", "space"] { tab.press_in(css(first_token), key) }
  expect tokens(tab) == "D1 C|D"

  // Neither the keys nor the click that was ignored have made the pause any longer.
  wait(200ms)
  strike(tab, 1)
  expect tokens(tab) == "C|D"
}

test "moves that are left with a finish earn its score, and any after it go until Undo" {
  (tab, other) = (open_tab("/?page=wreath"), open_tab("/?page=wreath"))
  play(tab, "a1-c1-b2-a3-x3-y3-f6")
  strike(tab, 1)
  expect tokens(tab) == "C1 B2 A3 C|D 3|4" and tab.is_visible("Finished in 5 moves.")
  expect score_of(tab, :wreath) == "Gold, in 5" and tokens(other) == ""
  tab.click("Undo")
  for shown in [tab, other] { expect tokens(shown) == "A1 C1 B2 A3 C|D 3|4 F6" }
  expect score_of(tab, :wreath) == "Gold, in 5"
}

test "striking out a wasted move betters the score, and Undo brings back the first finish" {
  tab = open_tab("/?page=wreath")
  play(tab, "x1-c1-b2-a3-x3-y3")
  expect score_of(tab, :wreath) == "Best 6, par 5"
  strike(tab, 1)
  expect tab.is_visible("That’s par, and it earns the gold leaf.")
  tab.click("Undo")
  expect tab.is_visible("Finished in 6 moves.") and score_of(tab, :wreath) == "Gold, in 5"
}

// The tests' clock starts on Monday 1 March 2027.
const solution = "e2-f5-c1-y3-x3-y2"

test "a commission that's finished by striking out is on time only on its own day" {
  is_late = each(false, true)
  tab = player.device_in("UTC", "/?page=day-2027-03-01")
  play(tab, "a1-{solution}")
  expect tab.count(role(:alert)) == 1
  if is_late { player.wait_until("2027-03-02T00:01:00Z") }
  strike(tab, 1)
  expect tab.is_visible("Streak: 1 day") == not is_late
  tab.reload()
  expect tab.texts(css(".best")) == [if is_late { "Gold, in 6" } else { "Gold, in 6, on time" }]
}

test "bettering yesterday's finish keeps it on time, and doesn't show today's streak" {
  tab = player.device_in("UTC", "/?page=day-2027-03-01")
  play(tab, "x1-{solution}")
  expect tab.is_visible("Best 7, par 6, on time") and tab.count(css(".streak")) == 1
  player.wait_until("2027-03-02T00:01:00Z")
  strike(tab, 1)
  expect tab.is_visible("Gold, in 6, on time") and tab.count(css(".streak")) == 0
}

test "by keys alone, the moves are struck out one by one, and then a square has the focus" {
  tab = open_tab("/?page=wreath")
  play(tab, "c1-b2-c1")
  tab.focus("Hint")
  tab.press("tab")
  expect tab.is_focused("Strike out move 1, Ink C1")
  tab.press("enter")
  expect wet_for(tab, 3, ["B2"]) and wet_for(tab, 4, ["C1"])
  expect tab.is_focused("Strike out move 1, Ink B2")
  for _ in 0..2 { tab.press("enter") }
  expect tally(tab) == "0 5 12 4" and tab.is_focused(css(".spot[tabindex='0']"))
  for _ in 0..3 { tab.press("ctrl+z") }
  expect tokens(tab) == "C1 B2 C1"
}

fn focused_token(tab: BrowserTab) -> Text {
  expect tab.is_focused(css(".token[tabindex='0']"))
  tab.texts(css(".token[tabindex='0']")).join(" ")
}

test "the track is one stop for Tab, and the arrows go along it" {
  tab = open_tab("/?page=wreath")
  play(tab, "c1-b2-a3-x3")
  tab.focus("Hint")
  var reached = List<Text>()
  for key in ["tab", "left", "right", "end", "right", "home", "right", "down", "right"] {
    tab.press(key)
    reached.push(focused_token(tab))
  }

  expect reached.join(" ") == "C1 C1 B2 C|D C|D C1 B2 B2 A3"
  tab.press("shift+tab")
  expect tab.is_focused("Hint")
  for key in ["tab", "space"] { tab.press(key) }
  expect tokens(tab) == "C1 B2 C|D" and focused_token(tab) == "C|D"
  tab.press("enter")
  expect tokens(tab) == "C1 B2" and focused_token(tab) == "B2"

  // There's still a stop when its token has gone.
  tab.click("Restart")
  play(tab, "a3")
  expect tab.texts(css(".token[tabindex='0']")) == ["A3"]
}

test "the focus stays in the track when striking out finishes the page" {
  tab = open_tab("/?page=wreath")
  play(tab, "c1-b2-a3-x3-y1-y3")
  tab.press_in("Strike out move 5, Fold between rows 1 and 2", "enter")
  expect tab.is_visible("Finished in 5 moves.") and focused_token(tab) == "3|4"
}

test "an Enter that's held strikes out one move, and inks nothing" {
  tab = open_tab("/?page=wreath")
  play(tab, "c1-b2")
  tab.focus("Strike out move 1, Ink C1")
  for left in ["B2", ""] {
    tab.key_down("enter")
    for _ in 0..2 { tab.key_repeat("enter") }
    tab.key_up("enter")
    expect tokens(tab) == left
  }
}

test "How to play tells of striking out" {
  tab = open_tab("/")
  tab.click("How to play")
  expect tab.has_text(role(:dialog), "Strike out a move.")
}

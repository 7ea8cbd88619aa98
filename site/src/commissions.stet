// The ornament for each day. They were drawn in advance, by scripts/draw_commissions.stet, so that
// every device has the same ones, and the tests can search each for a shorter finish.
import time { Date, DayNumber }
import ./notation
import ./puzzle { Puzzle }

// This is 1 January 2027. Days are counted from the start of 1970, as `time` counts them.
pub const first_day = 20_819
pub type Day = DayNumber where it >= first_day

// A solution for each day of 53 weeks, which then come round again. People's scores and kept moves
// depend on these, so none may be changed.
const listed: Str = embed "commissions.txt"
const solutions: List<Text> = listed.lines().map(line => "{line}")
const cycle = 53 * 7

fn position(day: Day) -> Size { (day - first_day) % cycle }

// No entry comes twice within 365 days, and each always falls on the same day of the week.
pub proof fn comes_round_slowly(day: Day, later: Day) {
  claim if day < later <= day + 365 { position(day) != position(later) }
  claim if position(day) == position(later) { (later - day) % 7 == 0 }
}

pub fn puzzle_for(day: Day) -> Puzzle {
  claim result.solution.is_playable()

  Puzzle(notation.read(solutions[position(day)]) else panic("a commission is misspelled"))
}

pub fn date_of(day: Day) -> Date { Date.from_day_number(day) }

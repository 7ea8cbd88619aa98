// The ornament for each day. They were drawn in advance, by scripts/draw_commissions.stet, so that
// every device has the same ones, and the tests can search each for a shorter finish.
import time { Date, DayNumber }
import ./notation
import ./puzzle { Puzzle }

// This is 1 January 2027. Days are counted from the start of 1970, as `time` counts them.
pub const first_day = 20_819
pub const last_day = 2_932_896  // 31 December 9999
pub type Day = DayNumber where it >= first_day

// A solution for each day of 53 weeks, which then come round again. People's scores and kept moves
// depend on these, so none may be changed.
const listed: Str = embed "commissions.txt"
const solutions: List<Text> = listed.lines().map(line => "{line}")
const cycle = 53 * 7

fn position(day: Day) -> Size { (day - first_day) % cycle }

// No entry comes twice within 365 days, and each always falls on the same day of the week.
pub proof fn comes_round_slowly(day: Day, later: Day) {
  claim if day < later <= day + 365 { position(day) != position(later) }
  claim if position(day) == position(later) { (later - day) % 7 == 0 }
}

pub fn puzzle_for(day: Day) -> Puzzle {
  claim result.solution.is_playable()

  Puzzle(notation.read(solutions[position(day)]) else panic("a commission is misspelled"))
}

pub fn date_of(day: Day) -> Date { Date.from_day_number(day) }

// No other kind of page has a name that begins like this.
pub const name_prefix = "day-"

pub fn name_of(day: Day) -> Text { "{name_prefix}{date_of(day)}" }

// Returns none for a date that's malformed, doesn't exist or is before 2027.
pub fn day_named(name: Str) -> Day? {
  Day.of((try Date.parse(try name.strip_prefix(name_prefix))).day_number())
}

// The date in words, such as "9 January 2027".
pub fn title_of(day: Day) -> Text {
  date = date_of(day)
  "{date.day} {time.month_names[date.month - 1]} {date.year}"
}

pub table Weekday | label: Str  | note: Str {
  monday          | "Monday"    | "A small one to begin the week. The abbot knows how I spend my Sundays."
  tuesday         | "Tuesday"   | "A tailpiece for the precentor, who wants it by Vespers. He shall have it by Terce."
  wednesday       | "Wednesday" | "The book is done, and still the orders come. I blame my own good work."
  thursday        | "Thursday"  | "This patron pays by the square. Nobody has told him about the folding."
  friday          | "Friday"    | "Fish again, and another ornament. At least the ornament is fresh."
  saturday        | "Saturday"  | "A large one, and the bathwater is getting cold. Not one move more than it needs."
  sunday          | "Sunday"    | "Work is forbidden today, so I mean to do as little of it as I can."
}

pub fn weekday_of(day: Day) -> Weekday { Weekday.all[date_of(day).weekday() - 1] }

// The player's score on each commission, and the runs of days that were on time.
import json { Json }
import time { DayNumber }
import ./commissions { Day, first_day, last_day }
import ./draft { Draft }

pub data Score { fewest_moves: Int, is_on_time: Bool }
pub Score is Json { is_saved = true }

pub type Ledger { scores: Map<Day, Score> = Map() }
  // No score is ever lost, or replaced by a worse one, and a day that was on time stays so.
  claim every method {
    every day: Day {
      (if (old self).best(day) is some(was) { @best(day) is some(now) and now <= was })
        and (if (old self).is_on_time(day) { @is_on_time(day) })
    }
  }

pub fn Ledger.new() -> Ledger {
  claim every day: Day { result.score(day) is none }

  Ledger {}
}

pub fn Ledger.score(self, day: Day) -> Score? { @scores.get(day) }

pub fn Ledger.best(self, day: Day) -> Int? { @score(day)?.fewest_moves }

pub fn Ledger.is_on_time(self, day: Int) -> Bool {
  @score(Day.of(day) else return false)?.is_on_time else false
}

pub fn Ledger.is_gilded(self, day: Day) -> Bool {
  claim result
    == (@best(day) is some(moves) and moves <= commissions.puzzle_for(day).solution.moves.size)

  @best(day) is some(moves) and commissions.puzzle_for(day).earns_gold(moves)
}

// This judges the draft for itself, so that no caller can get a score for a page that isn't
// finished.
pub fn Ledger.record(edit self, day: Day, draft: Draft, today: DayNumber) {
  spec is_finished = commissions.puzzle_for(day).is_finished_by(draft)
  claim if not is_finished { identical(self, old self) }
  claim if is_finished {
    @best(day) == min(draft.moves.size, old @best(day) else draft.moves.size)
      and @is_on_time(day) == (day == today or old @is_on_time(day))
  }

  claim every other: Day { other == day or @score(other) == old @score(other) }

  // A day that was missed can't be made up later, or done ahead.
  claim every other: Day {
    other == today or @is_on_time(other) == old @is_on_time(other)
  }

  if not commissions.puzzle_for(day).is_finished_by(draft) { return }
  @take_in(day, Score { fewest_moves: draft.moves.size, is_on_time: day == today })
}

// Keeps the best of what's known and what has been found, such as a score that another tab saved.
pub fn Ledger.take_in(edit self, day: Day, found: Score) {
  claim @best(day) == min(found.fewest_moves, old @best(day) else found.fewest_moves)
  claim @is_on_time(day) == (found.is_on_time or old @is_on_time(day))
  claim every other: Day { other == day or @score(other) == old @score(other) }

  known = @score(day) else found
  @scores[day] = Score {
    fewest_moves: min(known.fewest_moves, found.fewest_moves),
    is_on_time: known.is_on_time or found.is_on_time,
  }
}

// Whether this many days in a row were on time, up to and including the last.
spec fn Ledger.has_run(self, last: Int, length: Int) -> Bool {
  every day in last + 1 - length..=last { first_day <= day <= last_day and @is_on_time(day) }
}

fn Ledger.run_up_to(self, last: Int) -> Int {
  claim result >= 0 and @has_run(last, result) and not @is_on_time(last - result)

  var day: Int = last
  while @is_on_time(day) { day -= 1 }

  last - day
}

pub fn Ledger.streak(self, today: DayNumber) -> Int {
  spec last = if @is_on_time(today) { today } else { today - 1 }
  claim result >= 0 and @has_run(last, result) and not @is_on_time(last - result)

  // Nobody loses a streak while there's still time to keep it.
  claim every length: Size {
    if @has_run(today - 1, length) { result >= length }
  }

  @run_up_to(if @is_on_time(today) { today } else { today - 1 })
}

pub fn Ledger.longest_run(self) -> Int {
  claim result == 0 or (result > 0 and any last: Day { @has_run(last, result) })
  claim every last: Day { not @has_run(last, result + 1) }

  // Each run is counted only from its end, so that years of play don't make this slow.
  var longest = 0
  for day, _ in @scores {
    invariant every last: Day {
      _rest.has(last) or @is_on_time(last + 1) or not @has_run(last, longest + 1)
    }

    if not @is_on_time(day + 1) { longest = max(longest, @run_up_to(day)) }
  }

  prove every last: Day { not @has_run(last, longest + 1) } by {
    every_run_ends(self, longest + 1, last)
  }

  longest
}

// If no run of this length is followed by a missed day, then there's no run of this length.
proof fn every_run_ends(ledger: Ledger, length: Int, last: Day) {
  require length > 0
  require every end: Day {
    ledger.is_on_time(end + 1) or not ledger.has_run(end, length)
  }

  claim not ledger.has_run(last, length)

  if last < last_day { every_run_ends(ledger, length, last + 1) }
}

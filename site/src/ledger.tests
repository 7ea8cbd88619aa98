import ./commissions { first_day }

type Fortnight = Int where 0 <= it < 14

// A finish of one day's commission, `late` days after it, with `wasted` moves to spare.
data Finish { day: Fortnight, late: Int where -1 <= it <= 1, wasted: Int where 0 <= it <= 2 }

fn padded(day: Day, wasted: Int) -> Draft {
  solution = commissions.puzzle_for(day).solution
  Draft { ..solution, moves: List.filled(wasted, solution.moves[0]) + solution.moves }
}

test "scores, the streak and the longest run agree with a row of ticks" (finishes: [Finish; 24]) {
  var ledger = Ledger()
  for Finish { day, late, wasted } in finishes {
    ledger.record(first_day + day, padded(first_day + day, wasted), first_day + day + late)
  }

  var ticks = ""
  for at in 0..16 {
    (day, own) = (first_day + at, finishes.filter(finish => finish.day == at))
    wasted = own.map(finish => finish.wasted).min()
    expect ledger.best(day) == wasted.map(it => commissions.puzzle_for(day).par() + it)
    expect ledger.is_gilded(day) == (wasted == 0)
    if own.any(finish => finish.late == 0) { ticks.add("v") }
    expect ledger.streak(day) == (ticks.split(' ').list().last()?.size else 0)
    if own.all(finish => finish.late != 0) { ticks.add(" ") }
  }

  expect ledger.longest_run() == ticks.split(' ').list().map(run => run.size).max()
}

test "an unfinished draft, or another day's finish, earns nothing" {
  var ledger = Ledger()
  ledger.record(
    first_day,
    each(padded(first_day, 0).rewound(4), padded(first_day + 7, 0)),
    first_day,
  )
  expect ledger.score(first_day) is none
  expect ledger.streak(first_day) == 0 and ledger.longest_run() == 0
}

// Searches for the shortest way to finish a page.
//
// Drops of ink never affect one another: each spreads through the folds that come while it's wet,
// and the page is all of those spreads together. So the search first picks a rhythm, which says
// which turns are folds. Then it picks the folds, keeping for each drop every place where it could
// have gone without a blot. Only at the end does it pick the places, to cover what's left.
import ./grid { Crease, Square }
import ./puzzle { Puzzle }
import ./sheet { Move, Sheet }

// There are twice as many rhythms for each move, so longer finishes aren't looked for.
const longest_search = 12

pub type Outcome = found(List<Move>) | impossible | gave_up

// `effort` is how many steps may be spent, and is left with those that weren't.
pub fn shortest_finish(puzzle: Puzzle, paper: Sheet, most_moves: Int, edit effort: Int) -> Outcome {
  if puzzle.verdict(paper) == :blotted { return :impossible }
  drops = wet_drops(paper)
  gaps = puzzle.gaps(paper)
  goal = gaps.size + drops.sum(drop => drop.widest)
  var search = Search { pattern: puzzle.pattern, gaps, goal, effort }
  outcome = search.deepen(drops, most_moves)
  effort = search.effort
  outcome
}

// The squares that a drop would have reached, if it had been put on the first of them.
data Spread { squares: List<Square> }

// `turn` is when the drop leaves the quill, or none for ink that's already on the page. It prints
// on the turns before `dry_at`. `widest` is the size of the largest of its spreads.
data Drop { turn: Int?, dry_at: Int, spreads: Frozen<List<Spread>>, widest: Int }

// Marks that are equally wet go through the same folds, so they count as a single drop.
fn wet_drops(paper: Sheet) -> List<Drop> {
  var drops = List<Drop>()
  for wetness in 1..=paper.fresh {
    squares = paper.inked_squares().filter(square => paper.wetness(square) == wetness)
    if squares.is_empty() { continue }
    spreads: List<Spread> = [Spread { squares }]
    drops.push(Drop {
      turn: none,
      dry_at: wetness,
      spreads: Frozen.of(spreads),
      widest: squares.size,
    })
  }

  drops
}

// Between them, the drops have to spread over `goal` squares, counting those they're on already.
// `plan` has a move for each turn, which is filled in as the search goes.
type Search {
  pattern: Sheet,
  gaps: List<Square>,
  goal: Int,
  effort: Int,
  is_fold: List<Bool> = [],
  plan: List<Move> = [],
}

fn Search.deepen(edit self, drops: [Drop], most_moves: Int) -> Outcome {
  if @gaps.is_empty() { return :found([]) }
  for length in 1..=min(most_moves, longest_search) {
    @plan = List.filled(length, Move.ink(@gaps[0]))
    for rhythm in 0..(1 << length) {
      @is_fold = List.filled_by(length, turn => (rhythm >> turn) % 2 == 1)
      if @play_from(0, drops) { return :found(@plan) }
      if @effort <= 0 { return :gave_up }
    }
  }

  if most_moves > longest_search { :gave_up } else { :impossible }
}

fn Search.play_from(edit self, turn: Int, drops: [Drop]) -> Bool {
  @effort -= 1
  if @effort <= 0 or @most_reach(turn, drops) < @goal { return false }
  if turn == @plan.size { return @cover(copy @gaps, drops) }
  if not @is_fold[turn] { return @play_from(turn + 1, drops + [@new_drop(turn)]) }
  for crease in grid.creases(@pattern.size) {
    folded = @fold_drops(drops, turn, crease) else continue
    @plan[turn] = :fold(crease)
    if @play_from(turn + 1, folded) { return true }
  }

  false
}

// How many squares would be reached if every fold from this turn on doubled every wet drop.
fn Search.most_reach(self, turn: Int, drops: [Drop]) -> Int {
  var reach = drops.sum(drop => drop.widest * @growth(turn, drop.dry_at))
  for later in turn..@plan.size {
    if not @is_fold[later] { reach += @growth(later, later + 1 + @pattern.fresh) }
  }

  reach
}

fn Search.growth(self, from: Int, to: Int) -> Int {
  var factor = 1
  for turn in from..min(to, @plan.size) {
    if @is_fold[turn] { factor *= 2 }
  }

  factor
}

fn Search.new_drop(self, turn: Int) -> Drop {
  spreads = @pattern.inked_squares().map(square => Spread { squares: [square] })
  Drop { turn, dry_at: turn + 1 + @pattern.fresh, spreads: Frozen.of(spreads), widest: 1 }
}

// Returns none if one of the drops would blot, wherever it had been put.
fn Search.fold_drops(edit self, drops: [Drop], turn: Int, crease: Crease) -> List<Drop>? {
  var folded = List<Drop>()
  for drop in drops {
    if turn >= drop.dry_at {
      folded.push(drop)
      continue
    }

    @effort -= drop.spreads.size
    spreads = drop.spreads.filter_map(spread => spread.folded(crease, @pattern))
    widest = try spreads.map(spread => spread.squares.size).max()
    folded.push(Drop { turn: drop.turn, dry_at: drop.dry_at, spreads: Frozen.of(spreads), widest })
  }

  folded
}

fn Spread.folded(self, crease: Crease, pattern: Sheet) -> Spread? {
  var prints = List<Square>()
  for square in @squares {
    print = crease.mirror(square, pattern.size) else continue
    if not pattern.has_ink(print) { return none }
    if not @squares.has(print) { prints.push(print) }
  }

  Spread { squares: @squares + prints }
}

// Some drop has to reach the first gap, so this tries each that can.
fn Search.cover(edit self, gaps: [Square], drops: [Drop]) -> Bool {
  gap = gaps.first() else {
    // Any drops that are left only pass the time, but they still have to go where they won't blot.
    for drop in drops { @place(drop, drop.spreads[0]) }
    return true
  }

  for at, drop in drops {
    others = drops[..at] + drops[at + 1..]
    room = others.sum(other => other.widest)
    for spread in drop.spreads {
      if not spread.squares.has(gap) { continue }
      @effort -= 1
      left = gaps.filter(square => not spread.squares.has(square))
      @place(drop, spread)
      if @effort > 0 and left.size <= room and @cover(left, others) { return true }
    }
  }

  false
}

fn Search.place(edit self, drop: Drop, spread: Spread) {
  if drop.turn is some(turn) { @plan[turn] = :ink(spread.squares[0]) }
}

// Drew site/src/commissions.txt. It scribbles at random, and keeps the best-looking ornaments whose
// par can't be beaten and whose hints are quick. The page doesn't use it. Built by `stet build`, it
// prints the same list in about ten minutes.
import random
import /site/src/book { Folio }
import /site/src/draft { Draft }
import /site/src/grid { Crease, Direction, PageSize, Square }
import /site/src/notation
import /site/src/puzzle { Puzzle }
import /site/src/sheet { Freshness, Move, Sheet }
import /site/src/solver
import /slow/hardest_hints

const weeks = 53
const fresh_starts = 500
const tries_from_each = 5000

// Chromium takes about this many steps of the search in a tenth of a second.
const most_effort = 1_500_000

data Candidate { draft: Draft, squares: Set<Square>, beauty: Int }

// A kind is a par, and how long the ink stays wet. They take turns, and those that give finer
// ornaments get more of them.
data Order { size: PageSize, kinds: List<(Int, Freshness)>, days_a_week: Int }

fn main() {
  orders = [
    Order { size: 6, kinds: [(5, 3), (6, 3), (6, 4), (6, 3), (6, 4)], days_a_week: 2 },
    Order { size: 8, kinds: [(7, 4), (8, 5), (7, 4), (8, 4), (8, 5), (7, 5)], days_a_week: 3 },
    Order { size: 10, kinds: [(8, 5), (10, 4), (8, 5)], days_a_week: 2 },
  ]
  var taken = Folio.all.map(folio => centered(folio.puzzle().pattern))
  var drawn = orders.map(order => choose(order, edit taken))
  for day in 0..7 * weeks {
    // The first day is a Friday.
    next = match day % 7 {
      1 | 2 => drawn[2].pop()
      3 | 4 => drawn[0].pop()
      else => drawn[1].pop()
    }

    Console.print(notation.write(next else panic("there's one for each day")))
  }
}

// Each time, the finest is chosen that isn't too like the book's ornaments or an earlier choice.
fn choose(order: Order, edit taken: List<Set<Square>>) -> List<Draft> {
  Order { size, kinds, days_a_week } = order
  var pools = Map<(Int, Freshness), List<Candidate>>()
  for kind in kinds {
    if not pools.has(kind) { pools[kind] = candidates(size, kind.0, kind.1) }
  }

  var chosen = List<Draft>()
  while chosen.size < days_a_week * weeks {
    edit pool = pools.get_or_insert(kinds[chosen.size % kinds.size], [])
    next = pool.pop() else panic("there aren't enough ornaments")
    if taken.any(other => are_alike(next.squares, other, size)) { continue }
    if not is_fair(Puzzle(next.draft)) { continue }
    chosen.push(next.draft)
    taken.push(next.squares)
  }

  var rng = random.new(size)
  rng.shuffle(edit chosen)
  chosen
}

// It scribbles until it has an ornament, and then changes a move or two at a time, going on from
// any change that isn't much uglier. The finest come last.
fn candidates(size: PageSize, par: Int, fresh: Freshness) -> List<Candidate> {
  var rng = random.new(100 * size + par), found = Map<List<Square>, Candidate>()
  for _ in 0..fresh_starts {
    var current: Candidate? = none
    for _ in 0..tries_from_each {
      var draft = current?.draft else scribble(size, par, fresh, edit rng)
      for _ in 0..=rng.below(2) {
        draft.moves[rng.below(par)] = any_move(size, 5, edit rng)
        if rng.below(4) == 0 { draft.moves.swap(rng.below(par), rng.below(par)) }
      }

      next = judged(draft) else continue
      if current is some(was) and next.beauty < was.beauty - rng.below(20) { continue }
      found[next.draft.sheet().inked_squares()] = next
      current = next
    }
  }

  found.values().sorted_by(candidate => candidate.beauty)
}

fn scribble(size: PageSize, par: Int, fresh: Freshness, edit rng: random.Rng) -> Draft {
  var draft = Draft { size, fresh }
  for turn in 0..par {
    draft.moves.push(any_move(size, if turn < par - 2 { 5 } else { 0 }, edit rng))
  }

  draft
}

// Folds down the middle are the likeliest, since those are what make a pattern symmetric.
fn any_move(size: PageSize, inkings_in_ten: Int, edit rng: random.Rng) -> Move {
  if rng.below(10) < inkings_in_ten {
    return :ink(Square { column: rng.below(size), row: rng.below(size) })
  }

  line = if rng.below(10) < 6 { size / 2 } else { 1 + rng.below(size - 1) }
  :fold(Crease { direction: Direction.all[rng.below(2)], line })
}

// Returns none if the draft couldn't be a commission, or if one of its moves adds no ink.
fn judged(take draft: Draft) -> Candidate? {
  paper = draft.sheet()
  squares = paper.inked_squares()
  if squares.size < 2 * draft.moves.size or not 27 <= percent_inked(paper) <= 56 { return none }
  if not is_mirrored(paper, :vertical) { return none }
  stages = draft.stages()
  for turn in 0..draft.moves.size {
    if stages[turn].has_ink_of(stages[turn + 1]) { return none }
  }

  if not drying_matters(draft) { return none }
  Candidate { draft, squares: centered(paper), beauty: try beauty(paper) }
}

fn percent_inked(paper: Sheet) -> Int {
  100 * paper.inked_squares().size / (paper.size * paper.size)
}

fn is_mirrored(paper: Sheet, direction: Direction) -> Bool {
  middle = Crease { direction, line: paper.size / 2 }
  paper.inked_squares()
    .all(square => middle.mirror(square, paper.size) is some(twin) and paper.has_ink(twin))
}

fn drying_matters(draft: Draft) -> Bool {
  var inked = Set<Square>()
  for move in draft.moves {
    prints: List<Square> = match move {
      :ink(square) => [square]
      :fold(crease) => grid.squares(draft.size)
        .filter(square => crease.mirror(square, draft.size) is some(twin) and inked.has(twin))
    }

    for square in prints { inked.add(square) }
  }

  inked.size > draft.sheet().inked_squares().size
}

const sides = [(1, 0), (-1, 0), (0, 1), (0, -1)]
const corners = [(1, 1), (-1, 1), (1, -1), (-1, -1)]

fn beside(square: Square, ways: [(Int, Int)], paper: Sheet) -> List<Square> {
  ways
    .filter_map(((across, down)) => square.shifted(across, down))
    .filter(it => it.fits(paper.size))
}

// The sizes of the joined patches that these squares make.
fn patches(squares: [Square], ways: [(Int, Int)], paper: Sheet) -> List<Int> {
  var left = Set.of(squares), sizes = List<Int>()
  for start in squares {
    var edge: List<Square> = [start], size = 0
    while edge.pop() is some(square) {
      if not left.has(square) { continue }
      left.swap_remove(square)
      size += 1
      edge.extend(beside(square, ways, paper))
    }

    if size > 0 { sizes.push(size) }
  }

  sizes
}

// An ornament sits in the middle of the page, and is drawn in a few joined strokes. Fullness,
// slants, loops and symmetry count for it, and specks, puddles and checks against it. A blot or a
// smear gets none.
fn beauty(paper: Sheet) -> Int? {
  (size, squares) = (paper.size, paper.inked_squares())
  (top, bottom) = (squares[0].row, size - 1 - squares[squares.size - 1].row)
  left = try squares.map(square => square.column).min()
  if left > 1 or top + bottom > 2 or (top - bottom).abs() > 1 { return none }

  inked_beside = squares.map(
    square => (
      beside(square, sides, paper).count(it => paper.has_ink(it)),
      beside(square, corners, paper).count(it => paper.has_ink(it)),
    )
  )
  slants = inked_beside.count(((flat, slanting)) => flat <= 1 and slanting >= 1)
  puddles = inked_beside.count(((flat, slanting)) => flat >= 2 and flat + slanting >= 5)
  strokes = patches(squares, sides[..] + corners, paper)
  specks = strokes.count(stroke => stroke == 1)
  openings = patches(grid.squares(size).filter(it => not paper.has_ink(it)), sides, paper)
  pinholes = openings.count(opening => opening == 1)
  is_fourfold = is_mirrored(paper, :horizontal)
  is_eightfold = squares.all(it => paper.has_ink(Square { column: it.row, row: it.column }))

  (30 * slants - 40 * puddles) / squares.size
    + min(percent_inked(paper), 42)
    + 2 * min(openings.size - pinholes, size)
    - max(pinholes - 4, 0)
    - (if is_fourfold { 3 } else { 8 }) * strokes.size
    - 3 * specks
    + (if is_fourfold { 5 * size - 10 } else { 0 })
    + (if is_eightfold { 30 } else { 0 })
}

// Where the ink would be, in the middle of the largest page.
fn centered(paper: Sheet) -> Set<Square> {
  margin = (grid.max_size - paper.size) / 2
  Set.of(paper.inked_squares().filter_map(square => square.shifted(margin, margin)))
}

// Whether few squares tell them apart, however one of them is turned or nudged.
fn are_alike(a: Set<Square>, b: Set<Square>, size: PageSize) -> Bool {
  var turned = List<Square>()
  for square in a { turned.push(square) }
  for _ in 0..4 {
    turned =
      turned.map(square => Square { column: grid.max_size - 1 - square.row, row: square.column })
    for down in -1..=1 {
      shared = turned.count(square => square.shifted(0, down) is some(moved) and b.has(moved))
      if a.size + b.size - 2 * shared <= 2 * size - 10 { return true }
    }
  }

  false
}

// Par can't be beaten, and no hint is slow. Most fail on the first move, so that's tried first.
fn is_fair(puzzle: Puzzle) -> Bool {
  blank = puzzle.start().sheet()
  var effort = most_effort
  if solver.shortest_finish(puzzle, blank, puzzle.par() - 1, edit effort) != :impossible {
    return false
  }

  starts_quickly = puzzle.pattern.inked_squares().all(square => {
    var left = most_effort
    solver.shortest_finish(puzzle, blank.after(:ink(square)), puzzle.par() - 1, edit left)
      != :gave_up
  })

  starts_quickly and hardest_hints.hardest(puzzle).steps <= hardest_hints.most_steps
}

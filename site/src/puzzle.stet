// A pattern to match, and how a sheet is judged against it.
import ./draft { Draft, ink_stays, the_past_stays }
import ./grid { Square }
import ./sheet { Move, Sheet }

// The pattern is whatever the solution leaves on the page, so no puzzle is impossible.
pub type Puzzle { pub readonly solution: Draft, pub readonly pattern: Sheet }
  claim identical(@pattern, @solution.sheet())
  // A finished page takes no more moves, so the solution mustn't finish before its last.
  claim every count in 0..@solution.moves.size {
    not have_same_ink(@solution.stage(count), @pattern)
  }

spec fn have_same_ink(a: Sheet, b: Sheet) -> Bool {
  every square: Square { a.has_ink(square) == b.has_ink(square) }
}

// Any moves at the end that add no ink are dropped, since the page is finished before them.
pub fn Puzzle.new(draft: Draft) -> Puzzle {
  claim result.solution.leads_to(draft)
  claim every square: Square { result.wants(square) == draft.sheet().has_ink(square) }

  last = draft.sheet()
  needed = draft.stages().find_where(stage => stage.has_ink_of(last)) else draft.moves.size
  solution = draft.rewound(needed)
  prove every count in 0..=needed { identical(solution.stage(count), draft.stage(count)) } by {
    the_past_stays(solution, draft, count)
  }

  proof ink_stays(draft, needed, draft.moves.size)
  Puzzle { solution, pattern: solution.sheet() }
}

pub fn Puzzle.par(self) -> Size { @solution.moves.size }

// The gold leaf, the praise and the book's scores all go by this.
pub fn Puzzle.earns_gold(self, moves: Int) -> Bool {
  // It takes a finish that's no longer than the scribe's own.
  claim result == (moves <= @solution.moves.size)

  moves <= @par()
}

// The blank page that the puzzle is played on.
pub fn Puzzle.start(self) -> Draft {
  claim result.moves.is_empty() and result.leads_to(@solution)

  @solution.rewound(0)
}

pub fn Puzzle.wants(self, square: Square) -> Bool { @pattern.has_ink(square) }

// The squares that have ink, and are outside the pattern.
pub fn Puzzle.blots(self, paper: Sheet) -> List<Square> {
  claim every square: Square {
    result.has(square) == (paper.has_ink(square) and not @wants(square))
  }

  claim result.all_distinct(square => square)

  paper.inked_squares().filter(square => not @wants(square))
}

// The squares of the pattern that are still blank.
pub fn Puzzle.gaps(self, paper: Sheet) -> List<Square> {
  claim every square: Square {
    result.has(square) == (@wants(square) and not paper.has_ink(square))
  }

  claim result.all_distinct(square => square)

  @pattern.inked_squares().filter(square => not paper.has_ink(square))
}

pub type Verdict = unfinished | blotted | finished

pub fn Puzzle.verdict(self, paper: Sheet) -> Verdict {
  claim (result == :blotted) == any square: Square { paper.has_ink(square) and not @wants(square) }
  claim (result == :finished) == every square: Square { paper.has_ink(square) == @wants(square) }

  if not @blots(paper).is_empty() { return :blotted }
  if @gaps(paper).is_empty() { :finished } else { :unfinished }
}

// A draft on other paper doesn't count, even if it has the same ink.
pub fn Puzzle.is_finished_by(self, draft: Draft) -> Bool {
  claim result
    == (draft.size == @solution.size
      and draft.fresh == @solution.fresh
      and have_same_ink(draft.sheet(), @pattern))

  draft.rewound(0) == @start() and @verdict(draft.sheet()) == :finished
}

// How many of the draft's moves came before its first blot, or all of them if it has none.
pub fn Puzzle.clean_moves(self, draft: Draft) -> Size {
  claim result <= draft.moves.size

  // Going back that far clears every blot, and going back any less leaves one.
  claim every count: Size {
    (@verdict(draft.rewound(count).sheet()) == :blotted) == (min(count, draft.moves.size) > result)
  }

  first_blot = draft.stages().find_where(stage => @verdict(stage) == :blotted)
  clean = if first_blot is some(at) { at - 1 } else { draft.moves.size }
  prove every count in clean + 1..=draft.moves.size {
    @verdict(draft.stage(count)) == :blotted
  } by {
    ink_stays(draft, clean + 1, count)
  }

  clean
}

// The warning is never a false alarm: no move can save a blotted page.
pub proof fn a_blot_stays(puzzle: Puzzle, paper: Sheet, move: Move) {
  claim if puzzle.verdict(paper) == :blotted { puzzle.verdict(paper.after(move)) == :blotted }
}

pub proof fn par_is_possible(puzzle: Puzzle) {
  claim puzzle.solution.moves.size == puzzle.par()
  claim puzzle.verdict(puzzle.solution.sheet()) == :finished
  claim every count in 0..puzzle.par() {
    puzzle.verdict(puzzle.solution.stage(count)) == :unfinished
  }

  prove every count in 0..puzzle.par() {
    puzzle.verdict(puzzle.solution.stage(count)) != :blotted
  } by {
    ink_stays(puzzle.solution, count, puzzle.par())
  }
}

// The kinds of page, and their addresses. Those differ only in the query, so any host can serve
// them.
import time { DayNumber }
import ./book { Folio }
import ./commissions { Day }
import ./draft { Draft }
import ./grid { Square }
import ./notation
import ./puzzle { Puzzle }

// A dare is a pattern that someone made on the blank page, and sent as a link.
pub type Place = folio(Folio) | commission(Day) | dare(Puzzle) | blank

// This is enough to ink every square of the largest page, and keeps a link from stalling the game.
pub const most_dare_moves = 200

pub fn Place.puzzle(self) -> Puzzle? {
  match self {
    :folio(folio) => folio.puzzle()
    :commission(day) => commissions.puzzle_for(day)
    :dare(puzzle) => puzzle
    :blank => none
  }
}

pub fn Place.address(self) -> Href { "?page={@name()}" }

// No two pages have the same name.
pub fn Place.name(self) -> Text {
  match self {
    :folio(folio) => folio.name
    :commission(day) => commissions.name_of(day)
    :dare(puzzle) => notation.write(puzzle.solution)
    :blank => "blank"
  }
}

// The name may come from a stranger's link.
pub fn named(name: Str) -> Place? {
  claim never panics
  claim if result is some(:dare(puzzle)) {
    1 <= puzzle.par() <= 200 and puzzle.solution.is_playable()
  }

  if name == "blank" { return :blank }
  if Folio.from_name(name) is some(folio) { return :folio(folio) }
  if commissions.day_named(name) is some(day) { return :commission(day) }
  dare_from(try notation.read(name))
}

// What comes of following a link. It's `early` if its day is still to come, and `not_begun` if the
// first commission is too.
pub type Arrival = opens(Place) | early(today: Day) | not_begun | smudged

pub fn arrival(name: Str, today: DayNumber) -> Arrival {
  claim (result == :smudged) == (named(name) is none)
  claim if named(name) is some(place) {
    if place is :commission(day) and day > today {
      if today < 20_819 { result == :not_begun } else { result is :early(shown) and shown == today }
    } else {
      result == :opens(place)
    }
  }

  // No link gives a head start on a commission.
  claim if result is :opens(:commission(day)) | :early(day) { day <= today }

  place = named(name) else return :smudged
  if place is :commission(day) and day > today {
    return :early(Day.of(today) else return :not_begun)
  }

  :opens(place)
}

// Returns none if the draft has no ink, or too many moves.
pub fn dare_from(draft: Draft) -> Place? {
  spec has_ink = any square: Square { draft.sheet().has_ink(square) }
  claim (result is not none) == (has_ink and draft.moves.size <= 200)

  // The friend gets the maker's paper and ink, and a par that the maker has met.
  claim if result is some(place) {
    place is :dare(puzzle) and puzzle.is_finished_by(draft) and puzzle.solution.leads_to(draft)
  }

  if draft.moves.size > most_dare_moves { return none }
  puzzle = Puzzle(draft)
  if puzzle.par() == 0 { none } else { :dare(puzzle) }
}

pub fn Place.eyebrow(self) -> Text {
  match self {
    :folio(folio) => "Page {folio.number()} of {Folio.all.size}"
    :commission(day) => commissions.weekday_of(day).label
    :dare(_) => "A loose leaf"
    :blank => "Your own ornament"
  }
}

pub fn Place.title(self) -> Text {
  match self {
    :folio(folio) => folio.title
    :commission(day) => commissions.title_of(day)
    :dare(_) => "A Dare"
    :blank => "Blank Page"
  }
}

pub fn Place.note(self) -> Text {
  match self {
    :folio(folio) => book.margin_note(folio)
    :commission(day) => commissions.weekday_of(day).note
    :dare(puzzle) =>
      "Somebody made this in {puzzle.par().with_noun("move", "moves")}, and doubts that you can."
    :blank => "No pattern, and no abbot. Make what you like, and then dare a friend to match it."
  }
}

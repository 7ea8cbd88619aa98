// The page that's on the desk, and the moves that have been made on it.
import ./book { Folio }
import ./sheet { Move }

pub const folio = Folio.wreath
pub live puzzle = folio.puzzle()
pub var draft = folio.puzzle().solution.rewound(0)

pub live sheet = @draft.sheet()

pub fn play(move: Move) { @draft.moves.push(move) }

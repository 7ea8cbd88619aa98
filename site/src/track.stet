// A token for each move, which strikes it out, and an empty place for each that's left before par.
import ./desk
import ./sheet { Move }
import ./wording

pub view Track(par: Int) {
  <ol class="track" aria-label="Moves made">
    for at, move in desk.draft.moves key at {
      <li class="made" class.late={at >= par}><Token at={at} move={move}/></li>
    }
    for at in desk.draft.moves.size..par { <li aria-hidden="true"></li> }
  </ol>
}

view Token(at: Size, move: Move) {
  <button
    class="plain token"
    aria-label="Strike out move {at + 1}, {wording.move_label(move)}"
    on.click={desk.strike_out(at)}
  >
    {wording.move_name(move)}
  </button>
}

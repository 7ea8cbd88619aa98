// What stands beside the board: how the page is going, the count of moves, and the controls.
import icons { Icon }
import ./candle { Candle }
import ./daybook
import ./desk
import ./places { Place }
import ./puzzle { Puzzle }
import ./track { Track }
import ./wording
import ./workshop

pub view Panel(on.calendar) {
  <div class="panel">
    if desk.puzzle is some(puzzle) {
      <Standing puzzle={puzzle} on.calendar={on.calendar()}/>
      <Controls/>
      <Tally puzzle={puzzle}/>
      <Track par={puzzle.par()}/>
      if desk.place is :commission(day) and daybook.scores.score(day) is some(score) {
        <p class="best">{wording.commission_score(day, score)}</p>
      }
      // Each page has its own candle, so that opening one doesn't burn it down as a move would.
      <Candle key={desk.place.name()} moves={desk.draft.moves.size} par={puzzle.par()}/>
    } else {
      <div class="slip"><workshop.Daring/></div>
      <Controls/>
      <workshop.Supplies/>
      <Track par={desk.draft.moves.size}/>
    }
  </div>
}

view Standing(puzzle: Puzzle, on.calendar) {
  if desk.verdict == :blotted {
    <div class="slip blotted" role="alert">
      <p><strong>{wording.blot_warning(puzzle.blots(desk.sheet))}</strong></p>
      <p>"No later move can remove it."</p>
      <button class="small" on.click={desk.rewind(puzzle.clean_moves(desk.draft))}>
        "Go back to before the blot"
      </button>
    </div>
  }

  <div role="status">
    match desk.verdict {
      :unfinished => <Advice/>
      :blotted => {}
      // Striking out a move can go from one finish straight to another, perhaps on a later day.
      :finished => <Finished
        key={desk.draft.moves.size}
        puzzle={puzzle}
        moves={desk.draft.moves.size}
        on.calendar={on.calendar()}
      />
    }
  </div>
}

view Advice() {
  <div class="slip">
    match desk.hint {
      none => <p>{wording.advice(desk.sheet)}</p>
      some(:play(move)) => {
        <p>"The scribe yawns, and points."</p>
        <p><strong>"{wording.move_label(move)}."</strong></p>
      }
      some(:go_back(kept)) => {
        <p>"The scribe sees no way to make par from here."</p>
        <TakeBack kept={kept}/>
      }
      some(:stumped(kept)) => {
        <p>"You may still make par, but the scribe only knows a way from further back."</p>
        <TakeBack kept={kept}/>
      }
    }
  </div>
}

view TakeBack(kept: Size) {
  <button class="small" on.click={desk.rewind(kept)}>
    "Take back {(desk.draft.moves.size - kept).with_noun("move", "moves")}"
  </button>
}

view Finished(puzzle: Puzzle, moves: Int, on.calendar) {
  var finished_on = desk.today()

  <div class="slip finished">
    <p><strong>"Finished in {moves.with_noun("move", "moves")}."</strong></p>
    <p>{wording.praise(puzzle, moves)}</p>
    if desk.place is :folio(folio) and folio.next() is some(next) {
      <a class="button primary small" href={Place.folio(next).address()}>
        "Turn the page" <Icon name={icons.arrow_right}/>
      </a>
    } else if desk.place is :folio(_) {
      <div class="row">
        <button class="primary small" on.click={desk.turn_to_today()}>"Today’s page"</button>
        <a href={Place.blank.address()}>"Make one of your own"</a>
      </div>
    } else if desk.place is :commission(day) {
      <div class="row">
        <button class="primary small" on.click={on.calendar()}>"Choose a day"</button>
        if day == @finished_on {
          <p class="streak">"Streak: {daybook.scores.streak(day).with_noun("day", "days")}"</p>
        }
      </div>
    } else {
      <a class="button primary small" href={Place.blank.address()}>"Make one of your own"</a>
    }
  </div>
}

view Controls() {
  <div class="controls">
    <button disabled={not desk.steps.can_undo(desk.draft)} on.click={desk.undo()}>
      <Icon name={icons.undo_2}/>"Undo"
    </button>
    <button disabled={not desk.steps.can_redo()} on.click={desk.redo()}>
      <Icon name={icons.redo_2}/>"Redo"
    </button>
    <button disabled={desk.draft.moves.is_empty()} on.click={desk.rewind(0)}>
      <Icon name={icons.rotate_ccw}/>"Restart"
    </button>
    if desk.puzzle is not none {
      <button disabled={desk.verdict != :unfinished} on.click={desk.ask_for_hint()}>
        <Icon name={icons.feather}/>"Hint"
      </button>
    }
  </div>
}

view Tally(puzzle: Puzzle) {
  <dl class="tally">
    <div><dt>"Moves"</dt><dd>{desk.draft.moves.size}</dd></div>
    <div><dt>"Par"</dt><dd>{puzzle.par()}</dd></div>
    <div><dt>"To fill"</dt><dd>{puzzle.gaps(desk.sheet).size}</dd></div>
    <div><dt>"Dries in"</dt><dd>{desk.draft.fresh}</dd></div>
  </dl>
}

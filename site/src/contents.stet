// The book's table of contents, which shows each ornament as far as the player has got with it.
import icons { Icon }
import widgets/dialog
import ./book { Folio }
import ./desk
import ./paint/illumination { Illumination }
import ./paint/scene { Scene }
import ./picture { Picture }
import ./places { Place }
import ./progress { Progress }
import ./wording

pub view Contents(progress: Progress, on.close) {
  live finished = Folio.all.count(folio => progress.best(folio) is not none)
  live gilded = Folio.all.count(folio => progress.is_gilded(folio))

  <dialog.Dialog class="contents" aria-label="The book" on.close={on.close()}>
    <header>
      <hgroup>
        <h2>"The book"</h2>
        <p>"{@finished} of {Folio.all.size} finished, {@gilded} in gold"</p>
      </hgroup>
      <button class="ghost icon" aria-label="Close" on.click={on.close()}>
        <Icon name={icons.x}/>
      </button>
    </header>
    <ol>
      for folio in Folio.all {
        <li>
          <a
            href={Place.folio(folio).address()}
            aria-current={if desk.place == :folio(folio) { "page" }}
            on.click={on.close()}
          >
            <Picture shown={miniature(folio, progress)}/>
            <strong>"{folio.number()}. {folio.title}"</strong>
            <small class.gilded={progress.is_gilded(folio)}>{score(folio, progress)}</small>
          </a>
        </li>
      }
    </ol>
  </dialog.Dialog>
}

fn miniature(folio: Folio, progress: Progress) -> Scene {
  puzzle = folio.puzzle()
  if progress.best(folio) is none {
    return Scene { sheet: puzzle.start().sheet(), pattern: puzzle.pattern }
  }

  illumination = Illumination { is_gilded: progress.is_gilded(folio) }
  Scene { sheet: puzzle.pattern, pattern: puzzle.pattern, illumination }
}

fn score(folio: Folio, progress: Progress) -> Text {
  puzzle = folio.puzzle()
  wording.best_score(puzzle, progress.best(folio) else return "Par {puzzle.par()}")
}

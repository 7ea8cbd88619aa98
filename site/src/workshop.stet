// The blank page's controls: the choice of paper and ink, and the dare to send to a friend.
import browser
import icons { Icon }
import widgets/toasts
import ./desk
import ./grid { PageSize }
import ./places { Place }
import ./sheet

const paper_sizes: List<PageSize> = [4, 6, 8, 10, 12]

pub view Daring() {
  if places.dare_from(desk.draft) is some(dare) {
    <p>"Happy with it? A friend gets just the outline, and your moves as par."</p>
    <div class="row">
      <button class="primary small" on.click={await copy_link(dare)}>
        <Icon name={icons.link}/>"Copy a dare"
      </button>
      <a href={dare.address()}>"Try it yourself"</a>
    </div>
  } else if desk.draft.moves.size > places.most_dare_moves {
    <p>"A dare can have at most {places.most_dare_moves} moves, so this one is yours to keep."</p>
  } else {
    <p>"Ink a square or two, anywhere you like, and start folding."</p>
  }
}

fn copy_link(dare: Place) {
  link = "{window.location.origin}{window.location.pathname}{dare.address()}"
  if await Clipboard.write(link) {
    toasts.show("The link is copied. Send it to a friend.", kind: :success)
  } else {
    toasts.show(
      "This browser wouldn’t copy it. Choose “Try it yourself”, and send that address.",
      kind: :error,
    )
  }
}

pub view Supplies() {
  <div class="supplies">
    <label>
      "Paper"
      <select value={desk.draft.size} on.change={desk.change_paper(value, desk.draft.fresh)}>
        for size in paper_sizes { <option value="{size}">"{size} by {size}"</option> }
      </select>
    </label>
    <label>
      "Ink dries in"
      <select value={desk.draft.fresh} on.change={desk.change_paper(desk.draft.size, value)}>
        for fresh in 1..=sheet.max_wetness {
          <option value="{fresh}">{fresh.with_noun("move", "moves")}</option>
        }
      </select>
    </label>
    <small>"Changing either starts a clean page. Undo brings this one back."</small>
  </div>
}

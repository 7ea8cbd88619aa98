// Before the Ink Dries: a puzzle in which folding the page copies every mark that's still wet.
import icons { Icon }
import widgets/toasts
import ./board { Board }
import ./contents { Contents }
import ./desk
import ./panel { Panel }
import ./places { Place }

view Page() {
  var shows_contents = false

  <div class="desk dark">
    <header>
      <h1>"Before the Ink Dries"</h1>
      <nav>
        <button class="ghost" aria-label="The book" on.click={@shows_contents = true}>
          <Icon name={icons.book_open}/><span class="wide-only">"The book"</span>
        </button>
        <a class="button ghost" aria-label="Blank page" href={Place.blank.address()}>
          <Icon name={icons.pen_tool}/><span class="wide-only">"Blank page"</span>
        </a>
      </nav>
    </header>
    <main>
      <Heading place={desk.place}/>
      <div class="stage"><Board/></div>
      <Panel/>
    </main>
    <toasts.ToastList/>
    if @shows_contents {
      <Contents progress={desk.progress} on.close={@shows_contents = false}/>
    }
  </div>
}

view Heading(place: Place) {
  <title>"{place.title()} · Before the Ink Dries"</title>
  <hgroup>
    <p class="eyebrow">{place.eyebrow()}</p>
    <h2>{place.title()}</h2>
    <p class="note">{place.note()}</p>
  </hgroup>
}

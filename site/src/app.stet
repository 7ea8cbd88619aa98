// Before the Ink Dries: a puzzle in which folding the page copies every mark that's still wet.
import icons { Icon }
import ./board { Board }
import ./book
import ./contents { Contents }
import ./desk
import ./panel { Panel }

view Page() {
  var shows_contents = false

  <div class="desk dark">
    <header>
      <h1>"Before the Ink Dries"</h1>
      <nav>
        <button class="ghost" aria-label="The book" on.click={@shows_contents = true}>
          <Icon name={icons.book_open}/><span class="wide-only">"The book"</span>
        </button>
      </nav>
    </header>
    <main>
      <Heading/>
      <div class="stage"><Board/></div>
      <Panel/>
    </main>
    if @shows_contents {
      <Contents progress={desk.progress} on.close={@shows_contents = false}/>
    }
  </div>
}

view Heading() {
  <title>"{desk.folio.title} · Before the Ink Dries"</title>
  <hgroup>
    <p class="eyebrow">"Page {desk.folio.number()} of {book.Folio.all.size}"</p>
    <h2>{desk.folio.title}</h2>
    <p class="note">{book.margin_note(desk.folio)}</p>
  </hgroup>
}

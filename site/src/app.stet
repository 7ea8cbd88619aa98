// Before the Ink Dries: a puzzle in which folding the page copies every mark that's still wet.
import ./board { Board }
import ./book
import ./desk
import ./panel { Panel }

view Page() {
  <div class="desk dark">
    <header><h1>"Before the Ink Dries"</h1></header>
    <main>
      <hgroup>
        <p class="eyebrow">"Page {desk.folio.number()} of {book.Folio.all.size}"</p>
        <h2>{desk.folio.title}</h2>
        <p class="note">{book.margin_note(desk.folio)}</p>
      </hgroup>
      <div class="stage"><Board/></div>
      <Panel/>
    </main>
  </div>
}

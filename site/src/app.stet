// Before the Ink Dries: a puzzle in which folding the page copies every mark that's still wet.
import icons { Icon }
import site
import widgets/shortcuts
import widgets/toasts
import ./board { Board }
import ./calendar { Calendar }
import ./contents { Contents }
import ./daybook
import ./desk
import ./hand
import ./keys
import ./ledger { Ledger }
import ./panel { Panel }
import ./places { Place }
import ./progress { Progress }
import ./rules { Rules }
import ./scorebook
import ./sound

// With this, the release can be served from any folder.
const config = site.Config { base: "./" }

// Only making a move or striking one out records a score, so opening a page never does.
claim never uses Progress.record except [desk.play, desk.strike_out]
claim never uses Ledger.record except [desk.play, desk.strike_out]

// Apart from that, the scores only take in what was saved.
claim never uses Progress.take_in except [Progress.record, scorebook.with_saved]
claim never uses Ledger.take_in except [Ledger.record, daybook.with_saved]

type Overlay = contents | calendar | rules

var overlay: Overlay? = none

fn run(chosen: keys.Action) {
  match chosen {
    :undo => desk.undo()
    :redo => desk.redo()
    :restart => desk.rewind(0)
    :hint => desk.ask_for_hint()
    :book => @overlay = :contents
    :rules => @overlay = :rules
  }
}

fn show_calendar() {
  desk.catch_up()
  @overlay = :calendar
}

// The calendar belongs to a commission, so it goes if Back leads to another page.
task close_calendar {
  restart on desk.place

  if @overlay == :calendar { @overlay = none }
}

view Page() {
  var listener = shortcuts.Listener()

  <div
    class="desk dark"
    on.keydown={
      if event.key == "Escape" { hand.cancel() }
      if @listener.press(event, keys.commands) is some(chosen) { run(chosen) }
    }
  >
    <Masthead/>
    <main>
      <Heading place={desk.place}/>
      <div class="stage"><Board/></div>
      <Panel on.calendar={show_calendar()}/>
    </main>
    <toasts.ToastList/>
    match @overlay {
      some(:contents) => <Contents progress={scorebook.scores} on.close={@overlay = none}/>
      some(:calendar) => if desk.place is :commission(day) {
        <Calendar on_desk={day} on.close={@overlay = none}/>
      }
      some(:rules) => <Rules on.close={@overlay = none}/>
      none => {}
    }
  </div>
}

view Masthead() {
  <header>
    <h1>"Before the Ink Dries"</h1>
    <nav>
      <button class="ghost" aria-label="The book" on.click={run(:book)}>
        <Icon name={icons.book_open}/><span class="wide-only">"The book"</span>
      </button>
      <button class="ghost" aria-label="Today’s page" on.click={desk.turn_to_today()}>
        <Icon name={icons.sunrise}/><span class="wide-only">"Today’s page"</span>
      </button>
      <a class="button ghost" aria-label="Blank page" href={Place.blank.address()}>
        <Icon name={icons.pen_tool}/><span class="wide-only">"Blank page"</span>
      </a>
      <button class="ghost" aria-label="How to play" on.click={run(:rules)}>
        <Icon name={icons.scroll_text}/><span class="wide-only">"How to play"</span>
      </button>
      <button
        class="ghost"
        aria-label={if sound.is_on { "Mute" } else { "Unmute" }}
        on.click={sound.toggle()}
      >
        <Icon name={if sound.is_on { icons.volume_2 } else { icons.volume_x }}/>
      </button>
    </nav>
  </header>
}

view Heading(place: Place) {
  <title>"{place.title()} · Before the Ink Dries"</title>
  <hgroup>
    <p class="eyebrow">
      <span>{place.eyebrow()}</span>
      if desk.puzzle is some(puzzle) {
        <span class="count">
          "{desk.draft.moves.size.with_noun("move", "moves")}, par {puzzle.par()}"
        </span>
      }
    </p>
    <h2>{place.title()}</h2>
    if place is :commission(_) {
      <button class="small calendar-button" aria-label="Calendar" on.click={show_calendar()}>
        <Icon name={icons.calendar_days}/><span class="wide-only">"Calendar"</span>
      </button>
    }
    <p class="note">{place.note()}</p>
  </hgroup>
}

// How to play.
import icons { Icon }
import widgets/dialog
import widgets/shortcuts
import ./keys

pub view Rules(on.close) {
  <dialog.Dialog class="rules" aria-label="How to play" on.close={on.close()}>
    <header>
      <h2>"How to play"</h2>
      <button class="ghost icon" aria-label="Close" on.click={on.close()}>
        <Icon name={icons.x}/>
      </button>
    </header>
    <p>
      "Fill the outlined pattern exactly, in as few moves as you can. Make par, and it’s finished in gold."
    </p>
    <ul>
      <Rule icon={icons.droplet} title="Ink a square.">"Tap it. That’s one move."</Rule>
      <Rule icon={icons.fold_horizontal} title="Or fold the page.">
        "Press the round tab at the end of a line, or drag a square to where it should land. Every wet mark prints on its mirror square, on both sides at once."
      </Rule>
      <Rule icon={icons.hourglass} title="Every move dries the ink by one.">
        "A blue mark’s number is how many more moves it can print for, and a copy is just as wet as its source. Brown marks are dry, and never print."
      </Rule>
      <Rule icon={icons.triangle_alert} title="Stay inside the pattern.">
        "No move removes ink, so a red blot spoils the page until you take back its cause."
      </Rule>
      <Rule icon={icons.strikethrough} title="Strike out a move.">
        "Each move leaves a token, such as C1. Press it, and the page is as if you’d made only the others. Undo brings it back."
      </Rule>
    </ul>
    <details>
      <summary>"Keys"</summary>
      <p>
        "On the page, the arrows choose a square, and Enter inks it. Shift and an arrow folds along that side of it."
      </p>
      <p>"Among the tokens, left and right choose a move, and Enter strikes it out."</p>
      <p>"In a commission’s calendar, the arrows choose a day, and Enter opens it."</p>
      <shortcuts.Sheet commands={keys.commands}/>
    </details>
  </dialog.Dialog>
}

view Rule(icon: icons.Drawing, title: Str, children: view()) {
  <li><Icon name={icon}/><span><strong>"{title} "</strong>children()</span></li>
}

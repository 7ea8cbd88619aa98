@import "stet/look";

@palette { color: #e0b04c; gray: warm }

:root {
  --font-sans: "Iowan Old Style", "Palatino Linotype", Palatino, Georgia, serif;
  --font-heading: var(--font-sans);
  --font-size: 17px;
  --gold: #e8bd5e;
  background: #1b120c;
}

/* The desk is dark wood, with a pool of light on the page. */
.desk {
  display: grid;
  grid-template-rows: auto 1fr;
  min-height: 100dvh;
  overflow: clip;
  color: #f1e5cc;
  background:
    radial-gradient(ellipse 70% 85% at 38% 45%, rgb(150 95 40 / 0.42), transparent),
    repeating-linear-gradient(91deg, transparent 0 7px, rgb(0 0 0 / 0.05) 9px 11px, transparent 13px 29px),
    #1b120c;
}

.desk button:not(.plain, .primary, .ghost) {
  border: 1px solid rgb(232 189 94 / 0.25);
  background: #3a2817;
  color: #f1e5cc;
}

.desk button:not(.plain, .primary, .ghost):enabled:hover {
  background: #513820;
}

.desk > header {
  display: flex;
  align-items: center;
  justify-content: space-between;
  gap: 0.5rem;
  min-height: 3.75rem;
  padding: 0 1.5rem;
}

.desk > header nav {
  display: flex;
  gap: 0.15rem;
}

h1 {
  margin: 0;
  color: var(--gold);
  font-size: 1.35rem;
  font-style: italic;
  font-weight: 500;
}

.desk dialog {
  border: 1px solid rgb(232 189 94 / 0.3);
  background: #261a10;
  color: #f1e5cc;
}

dialog > header {
  display: flex;
  align-items: start;
  justify-content: space-between;
}

dialog h2 {
  margin: 0;
  font-size: 1.6rem;
  font-weight: 500;
}

main {
  display: grid;
  grid-template:
    "stage heading" auto
    "stage panel" 1fr
    / min(max(100dvh - 6rem, 17rem), 100dvh - 3rem, 62vw - 4rem, 56rem) min(22rem, 38vw);
  gap: 1.25rem min(3rem, 3vw);
  place-self: center;
  padding-bottom: 2rem;
}

.stage {
  grid-area: stage;
}

main > hgroup {
  grid-area: heading;
  position: relative;
}

/* On a small screen, this takes no room from the page or its warning. */
.calendar-button {
  position: absolute;
  inset: 0 0 auto auto;
  margin: 0;
  padding-inline: 0.5rem;
}

.eyebrow {
  color: var(--gold);
  font-size: 0.8rem;
  letter-spacing: 0.16em;
  text-transform: uppercase;
}

/* This repeats the tally, for a screen on which that's out of sight. */
.eyebrow .count {
  display: none;
}

main h2 {
  margin: 0.1rem 0 0.4rem;
  font-size: 2.4rem;
  font-weight: 500;
  line-height: 1.1;
}

.note {
  color: #d6c3a0;
  font-size: 1.05rem;
  font-style: italic;
}

/* The candle takes the room that this leaves, even where the board is short. */
@media (min-height: 720px) and (orientation: landscape) {
  main:has(.candle) {
    min-height: min(100dvh - 4rem, 48rem);
  }
}

/* The header has no room for its labels here. */
@media (max-width: 52rem) and (orientation: landscape) {
  nav .wide-only {
    display: none;
  }
}

@media (min-height: 481px) and (orientation: landscape) {
  hgroup:has(.calendar-button) .eyebrow {
    line-height: 2.2rem;
  }
}

@media (orientation: portrait) {
  .desk > header {
    min-height: 3rem;
    padding: 0 0.75rem;
  }

  h1 {
    font-size: 1.1rem;
    line-height: 1;
  }

  .desk > header nav > * {
    padding-inline: min(0.55rem, 2.2vw);
  }

  .eyebrow .count {
    display: inline;
    float: inline-end;
    color: #f1e5cc;
    letter-spacing: 0.04em;
  }

  .calendar-button {
    top: 1.42rem;
    min-height: 2rem;
    height: 2rem;
  }

  .calendar-button + .note {
    margin-top: 0.35rem;
  }

  main {
    grid-template: "heading" auto "stage" auto "panel" auto / min(100vw - 1.5rem, max(100dvh - 24rem, 24rem));
    gap: 0.75rem;
    align-self: start;
  }

  /* This leaves room for the heading above it and the warning below. */
  .stage {
    justify-self: center;
    width: min(100%, 100dvh - 18.5rem);
  }

  main h2 {
    margin: 0;
    font-size: 1.6rem;
  }

  .note {
    font-size: 0.95rem;
    line-height: 1.3;
  }
}

/* On a short screen, the warning needs the room more than the scribe's note does. */
@media (max-height: 620px) and (orientation: portrait) {
  .stage {
    width: min(100%, 100dvh - 14.5rem);
  }

  .note {
    display: none;
  }
}

/* Here the column beside the page is short, or so narrow that its lines wrap many times. */
@media (orientation: landscape) and ((max-height: 480px) or ((max-width: 720px) and (max-height: 560px))) {
  .desk > header {
    min-height: 3rem;
  }

  h1 {
    font-size: 1.1rem;
    line-height: 1;
  }

  main {
    row-gap: 0.25rem;
  }

  main h2 {
    font-size: 1.4rem;
  }

  hgroup:has(.calendar-button) h2 {
    font-size: min(1.4rem, 3.4vw);
  }

  .calendar-button .wide-only {
    display: none;
  }

  .note {
    display: none;
  }
}

/* The board is the paper, which is 12 margins wide. The grid takes up 10, and the canvas 14. */
.board {
  --margin: calc(100% / 12);
  position: relative;
  aspect-ratio: 1;
  container-type: inline-size;
  user-select: none;
  -webkit-user-select: none;
  -webkit-tap-highlight-color: transparent;
}

.board :global(canvas) {
  position: absolute;
  inset: calc(-1 * var(--margin));
  width: calc(14 * var(--margin));
  max-width: none;
  height: calc(14 * var(--margin));
  pointer-events: none;
}

.squares,
.creases {
  position: absolute;
  inset: var(--margin);
}

.squares {
  display: grid;
  grid-template: repeat(var(--size), 1fr) / repeat(var(--size), 1fr);
  touch-action: pinch-zoom;
}

.creases {
  pointer-events: none;
  transition: opacity 0.15s;
}

/* The tabs would float over a moving page. They can still be pressed while they're faded. */
.creases.away,
.finished .creases {
  opacity: 0;
}

.spot,
.tab {
  min-width: 0;
  min-height: 0;
  padding: 0;
  background: none;
  cursor: pointer;
}

.finished button {
  cursor: default;
}

.spot:focus-visible,
.tab:focus-visible {
  outline: 3px solid #1f4fb5;
  outline-offset: -2px;
}

/* A tab fills the margin at the end of its line, so that it's easy to hit. */
.tab {
  --along: calc(100% * var(--line) / var(--size));
  --breadth: calc(100% / var(--size));
  position: absolute;
  display: grid;
  place-items: center;
  color: #7c2f1c;
  pointer-events: auto;
}

.tab.vertical {
  inset: -10% auto auto var(--along);
  width: var(--breadth);
  height: 10%;
  translate: -50% 0;
}

.tab.horizontal {
  inset: var(--along) auto auto -10%;
  width: 10%;
  height: var(--breadth);
  translate: 0 -50%;
}

.tab :global(svg) {
  box-sizing: content-box;
  width: 3.3cqw;
  height: 3.3cqw;
  padding: 0.9cqw;
  border: 1px solid rgb(124 47 28 / 0.45);
  border-radius: 50%;
  background: #faf1da;
  transition: background 0.15s, color 0.15s;
}

@media (hover: hover) {
  .tab:enabled:hover :global(svg) {
    background: #7c2f1c;
    color: #faf1da;
  }
}

.spot.hinted,
.tab.hinted :global(svg) {
  box-shadow: 0 0 0 0.5cqw #1f4fb5, 0 0 2.5cqw 1cqw rgb(60 120 255 / 0.6);
}

@media (prefers-reduced-motion: no-preference) {
  .spot.hinted,
  .tab.hinted :global(svg) {
    animation: beckon 0.8s ease-in-out infinite alternate;
  }
}

@keyframes beckon {
  to {
    box-shadow: 0 0 0 0.5cqw #1f4fb5, 0 0 0 0 rgb(60 120 255 / 0);
  }
}

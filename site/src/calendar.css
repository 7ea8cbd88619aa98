/* It hangs from a fixed height, so that its arrows stay put when a month has a week more or less. */
.calendar {
  width: min(27rem, 100vw - 0.5rem);
  max-width: none;
  max-height: calc(100dvh - 0.5rem);
  margin-top: max(0.25rem, 50dvh - 17rem);
  padding: clamp(0.4rem, 2vmin, 1rem);
}

.leaf {
  display: grid;
  grid-template-areas: "month close" "days days" "runs runs" "legend legend";
  grid-template-columns: 1fr auto;
  gap: clamp(0.2rem, 1dvh, 0.6rem) 0.25rem;
  --week-height: min(3.2rem, (100dvh - 11.5rem) / 6);
}

.leaf header {
  grid-area: month;
  display: flex;
  align-items: center;
  gap: 0;
  margin: 0;
}

.leaf header button {
  margin: 0;
}

.leaf h2 {
  flex: 1;
  font-size: clamp(1.1rem, 6vmin, 1.5rem);
  text-align: center;
  white-space: nowrap;
}

.close {
  grid-area: close;
  justify-self: end;
}

.days {
  grid-area: days;
  display: grid;
  grid-template: 1.1rem / repeat(7, minmax(0, 1fr));
  grid-auto-rows: var(--week-height);
  gap: 2px;
  text-align: center;
}

.days > span,
dt,
li {
  color: #c4ae88;
  font-size: 0.75rem;
}

.day {
  grid-column: var(--column);
  display: grid;
  place-content: center;
  gap: 1px;
  min-width: 0;
  min-height: 0;
  padding: 0;
  border: 1px solid transparent;
  border-radius: 5px;
  background: #3a2817;
  font-variant-numeric: lining-nums;
  line-height: 1;
  text-align: center;
  cursor: pointer;
}

.day:enabled:hover {
  filter: brightness(1.2);
}

.day:disabled {
  background: none;
  opacity: 0.45;
  cursor: default;
}

.day.gilded {
  background: var(--gold);
  color: #2a1a0c;
}

.day.today {
  font-weight: 700;
  text-decoration: underline;
}

.day[aria-current="page"] {
  border-color: #f1e5cc;
  box-shadow: inset 0 0 0 1px #261a10;
}

.marks {
  display: flex;
  justify-content: center;
  height: 1em;
  font-size: clamp(12px, 3.4vmin, 15px);
}

.marks :global(svg) {
  display: block;
  width: 1em;
  height: 1em;
}

dl {
  grid-area: runs;
  display: flex;
  justify-content: space-evenly;
  margin: 0;
}

dl > div {
  display: flex;
  align-items: baseline;
  gap: 0.5rem;
}

dt {
  letter-spacing: 0.1em;
  text-transform: uppercase;
}

dd {
  margin: 0;
  font-size: 1.4rem;
  font-variant-numeric: lining-nums;
  line-height: 1.2;
}

ul {
  grid-area: legend;
  display: flex;
  flex-wrap: wrap;
  justify-content: center;
  gap: 0 0.6rem;
  margin: 0;
  padding: 0;
  list-style: none;
}

li {
  display: flex;
  align-items: center;
  gap: 0.2rem;
  margin: 0;
}

/* On a phone that's on its side, the days need the whole height. */
@media (max-height: 480px) and (orientation: landscape) {
  .calendar {
    width: min(36rem, 100vw - 0.5rem);
  }

  .leaf {
    grid-template: "days close" auto "days month" auto "days runs" auto "days legend" 1fr / minmax(0, 1fr) 14.5rem;
    --week-height: min(3.2rem, (100dvh - 3.5rem) / 6);
  }

  ul {
    flex-direction: column;
    justify-self: center;
    justify-content: start;
  }
}

.panel {
  grid-area: panel;
  display: flex;
  flex-direction: column;
}

/* Every slip has the same height, so that the buttons below it stay under the pointer. */
.slip {
  display: flex;
  flex-direction: column;
  align-items: start;
  justify-content: center;
  gap: 0.3rem;
  min-height: 8.5rem;
  padding: 0.6rem 1rem;
  border: 1px solid rgb(232 189 94 / 0.22);
  border-radius: 6px;
  background: rgb(0 0 0 / 0.25);
  line-height: 1.3;
}

.slip p {
  margin: 0;
}

.slip :is(button, a) {
  margin-top: 0.2rem;
  white-space: normal;
}

.slip strong {
  font-size: 1.1rem;
}

.slip.blotted {
  border-color: #e5675c;
  background: #6b1812;
  color: #ffeee6;
}

.slip.finished {
  border-color: var(--gold);
  background: rgb(232 189 94 / 0.12);
}

.slip.finished strong,
.streak {
  color: var(--gold);
}

.controls {
  display: grid;
  grid-auto-columns: 1fr;
  grid-auto-flow: column;
  gap: 0.4rem;
  margin-top: 0.75rem;
}

.controls button {
  flex-direction: column;
  gap: 0.1rem;
  height: auto;
  padding: 0.45rem 0;
  font-size: 0.9rem;
}

.tally {
  display: flex;
  justify-content: space-between;
  margin: 1.5rem 0 0;
  text-align: center;
}

.tally > div {
  flex: 1;
}

.tally dt {
  color: #c4ae88;
  font-size: 0.72rem;
  letter-spacing: 0.1em;
  text-transform: uppercase;
}

.tally dd {
  margin: 0;
  font-size: 2rem;
  font-variant-numeric: lining-nums;
  line-height: 1.2;
}

.best {
  margin: 0.75rem 0 0;
  color: #c4ae88;
  text-align: center;
}

@media (max-width: 720px), (orientation: portrait) {
  .slip {
    min-height: 6.5rem;
    padding-block: 0.3rem;
    font-size: 0.92rem;
  }

  .slip strong {
    font-size: 1rem;
  }

  /* A warning's first sentence can take two lines, and still has to fit a slip's usual height,
     which is all the room that the page leaves for it. */
  .slip.blotted {
    gap: 0.1rem;
    padding-block: 0.2rem;
    line-height: 1.15;
  }

  .slip.blotted button {
    margin-top: 0.1rem;
  }

  .tally {
    margin: 0.75rem 0 0;
  }

  .tally dd {
    font-size: 1.5rem;
  }
}

.track {
  display: flex;
  flex-wrap: wrap;
  justify-content: center;
  gap: 0.2rem;
  max-height: 9rem;
  margin: 1rem 0 0;
  padding: 0;
  overflow: auto;
  list-style: none;
}

/* Ten of these fit on a line, which is the longest par in the book or of a commission. */
.track li {
  display: grid;
  min-width: 2rem;
  height: 2rem;
  margin: 0;
  border: 1px dashed rgb(232 189 94 / 0.5);
  border-radius: 1rem;
}

.track .made {
  border: none;
  background: var(--gold);
  color: #2a1a0c;
}

.track .late {
  background: #6d5a45;
  color: #f1e5cc;
}

.token {
  display: block;
  min-width: 0;
  min-height: 0;
  padding: 0 0.1rem;
  border-radius: inherit;
  background: none;
  color: inherit;
  font-size: 0.8rem;
  font-variant-numeric: lining-nums;
  font-weight: 700;
  text-align: center;
  white-space: nowrap;
  cursor: pointer;
}

/* The track would cut off a ring that lay outside the token. */
.token:focus-visible {
  outline: 3px solid #1f4fb5;
  outline-offset: -3px;
  background: #faf1da;
  color: #2a1a0c;
}

@media (hover: hover) {
  .token:hover {
    background: #7c2f1c;
    color: #faf1da;
    text-decoration: line-through;
  }
}

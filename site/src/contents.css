.contents {
  width: min(64rem, 100vw - 1rem);
  max-width: none;
}

ol {
  display: grid;
  grid-template-columns: repeat(auto-fill, minmax(clamp(5.5rem, 14vw, 8.5rem), 1fr));
  gap: 0.4rem;
  margin: 0;
  padding: 0;
  list-style: none;
}

li {
  margin: 0;
}

a {
  display: grid;
  padding-bottom: 0.4rem;
  border: 1px solid transparent;
  border-radius: 6px;
  color: inherit;
  line-height: 1.25;
  text-align: center;
  text-decoration: none;
}

a:hover {
  background: rgb(232 189 94 / 0.1);
}

a[aria-current] {
  border-color: var(--gold);
}

a :global(canvas) {
  width: 100%;
  aspect-ratio: 1;
}

strong {
  font-size: 0.9rem;
  font-weight: 500;
}

small {
  color: #c4ae88;
}

small.gilded {
  color: var(--gold);
}

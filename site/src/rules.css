.rules {
  width: min(34rem, 100vw - 1rem);
}

ul {
  display: grid;
  gap: 0.8rem;
  padding: 0;
}

li {
  display: grid;
  grid-template-columns: 1.75rem 1fr;
  margin: 0;
  line-height: 1.35;
}

li :global(svg) {
  margin-top: 0.15rem;
}

li :global(svg),
strong {
  color: var(--gold);
}

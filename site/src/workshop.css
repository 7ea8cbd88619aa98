p {
  margin: 0;
}

.supplies {
  display: grid;
  grid-template-columns: 1fr 1fr;
  gap: 0.4rem 0.75rem;
  margin-top: 1.25rem;
}

.supplies small {
  grid-column: 1 / -1;
  color: #c4ae88;
}

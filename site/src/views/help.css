.help { width: 56rem; }

h2 { outline: none; }

.pages {
  display: grid;
  grid-template-columns: minmax(0, 1fr) 19rem;
  align-items: start;
  gap: 1rem 2.5rem;
}

@media (width < 44rem) {
  .pages { grid-template-columns: minmax(0, 1fr); }
}

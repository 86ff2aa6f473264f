.help { width: 46rem; }

h2 { outline: none; }

.pages {
  display: grid;
  grid-template-columns: repeat(auto-fit, minmax(15rem, 1fr));
  align-items: start;
  gap: 1rem 2.5rem;
}

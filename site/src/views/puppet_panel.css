.puppet-panel { grid-area: puppet; }

.shadow-sizes {
  min-height: 2lh;
  margin: 0;
  padding: 0;
  list-style: none;
  font-size: 0.8rem;
  font-variant-numeric: tabular-nums;
}

.puppet-panel { grid-area: puppet; }

.shadow-sizes {
  min-height: 2lh;
  margin: 0;
  padding: 0;
  list-style: none;
  font-size: 0.8rem;
  font-variant-numeric: tabular-nums;
}

.dim-controls {
  display: flex;
  flex: 0 1 24rem;
  flex-wrap: wrap;
  align-items: center;
  gap: 0 0.5rem;
  margin-left: auto;
}

.dim-controls .sliders { flex: 1 1 11rem; }

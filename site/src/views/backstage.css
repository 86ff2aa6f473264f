.backstage {
  grid-area: backstage;
  align-content: space-between;
}

canvas {
  width: 100%;
  max-width: clamp(12.5rem, 100dvh - 30rem, 26rem);
  height: auto;
  margin: auto;
  border-radius: 6px;
  cursor: grab;
  touch-action: none;
  user-select: none;
}

canvas:active { cursor: grabbing; }

.wick {
  display: flex;
  align-items: center;
  gap: 0.55rem;
  margin: 0.3rem 0;
}

.wick label { margin-right: auto; }

.glass {
  width: 1.5rem;
  height: 1.5rem;
  min-height: 0;
  padding: 0;
  border-radius: 50%;
}

.glass[aria-pressed="true"] { box-shadow: 0 0 0 2px var(--panel), 0 0 0 4px var(--gold); }

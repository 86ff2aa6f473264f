ul {
  display: grid;
  grid-area: basket;
  grid-template-columns: repeat(6, 1fr);
  align-content: start;
  gap: 0.5rem;
  margin: 0;
  padding: 0;
  list-style: none;
  outline: none;
}

li { position: relative; }

.tile {
  display: grid;
  justify-content: center;
  justify-items: center;
  gap: 0;
  width: 100%;
  padding: 0.4rem;
  border: 1px solid transparent;
  border-radius: 10px;
  line-height: 1.25;
}

.tile:hover, .on-stage .tile {
  border-color: var(--edge);
  background: var(--panel);
}

.on-stage .tile[aria-pressed="true"] {
  border-color: var(--gold);
  background: radial-gradient(circle at 50% 40%, #55321f, var(--panel) 75%);
}

canvas {
  width: 5.25rem;
  height: 5.25rem;
  opacity: 0.6;
  transition: opacity 0.2s, rotate 0.2s;
}

.on-stage canvas, .tile:hover canvas { opacity: 1; }
.tile:hover canvas { rotate: -4deg; }

strong { font-family: var(--font-heading); font-size: 1rem; }
small { color: var(--muted-foreground); text-align: center; }

.put-away {
  position: absolute;
  top: 2px;
  right: 2px;
}

@media (width < 40rem) {
  ul { grid-template-columns: repeat(3, 1fr); }
  canvas { width: 4rem; height: 4rem; }
}

.playbill { grid-area: playbill; outline: none; }
.playbill p { margin: 0; }

.scenes {
  display: grid;
  grid-template-columns: repeat(auto-fill, minmax(min(18rem, 100%), 1fr));
  gap: 0.75rem;
  margin: 0 0 0.25rem;
  padding: 0;
  list-style: none;
}

.scenes > :global(li) { gap: 0; padding: 0.4rem 0.4rem 0.4rem 0; background: var(--night); }

/* The titles take up the slack, so that cards side by side line up. */
.scene {
  display: grid;
  grid-template: auto 1fr auto auto / minmax(0, 1fr);
  align-self: stretch;
  gap: 0.35rem;
  width: 100%;
}

.picture { position: relative; }

.length, .overrun {
  position: absolute;
  right: 0.4rem;
  padding: 0.1rem 0.55rem;
  border-radius: 1rem;
  background: #1d1012dd;
  color: #ffe9c4;
  font-size: 0.8rem;
}

.length { bottom: 0.4rem; }
.overrun { top: 0.4rem; }

.line { display: flex; align-items: center; gap: 0.25rem; }
.line label { display: flex; flex: 1; align-items: center; gap: 0.5rem; }
.line input { width: 4rem; }

.cues { display: grid; grid-template-columns: 1fr 1fr; gap: 0.25rem; }

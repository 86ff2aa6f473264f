.count-in, .clock {
  position: absolute;
  background: #1d1012c8;
  color: #ffe9c4;
  pointer-events: none;
}

.count-in {
  top: 8%;
  left: 50%;
  width: 1.5em;
  border-radius: 50%;
  font: clamp(2rem, 6vw, 4.5rem) / 1.5 var(--font-heading);
  text-align: center;
  translate: -50%;
}

.clock {
  right: 1.2rem;
  bottom: 1.1rem;
  padding: 0.1rem 0.65rem;
  border-radius: 1rem;
  font-size: 0.8rem;
  font-variant-numeric: tabular-nums;
}

.recording { background: #b3261a; color: white; }
.recording::before { content: "● "; }

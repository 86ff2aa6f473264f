.proscenium {
  position: relative;
  container-type: inline-size;
  padding: 11px;
  border-radius: 8px;
  background:
    repeating-linear-gradient(45deg, transparent 0 9px, #d9a04a55 9px 11px),
    repeating-linear-gradient(-45deg, transparent 0 9px, #d9a04a55 9px 11px),
    #5c1a16;
  box-shadow: inset 0 0 0 1.5px #b07c35, 0 0 70px #e8862c22;
}

canvas {
  display: block;
  width: 100%;
  height: auto;
  outline: 1.5px solid #b07c35;
  touch-action: none;
  user-select: none;
}

.can-grab { cursor: grab; }
.can-grab:active { cursor: grabbing; }

.caption {
  position: absolute;
  inset: 8%;
  align-content: center;
  color: #f6d9a0;
  font: italic 6.5cqw / 1.2 var(--font-heading);
  text-align: center;
  text-wrap: balance;
  overflow-wrap: anywhere;
  pointer-events: none;
}

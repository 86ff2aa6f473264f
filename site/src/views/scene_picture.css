canvas {
  display: block;
  width: 100%;
  height: auto;
  border: 1.5px solid #b07c35;
  border-radius: 6px;
}

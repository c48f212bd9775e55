.paddock {
  position: relative;
  min-height: 26rem;
  overflow: hidden;
  border-radius: 1rem;
}

canvas {
  position: absolute;
  inset: 0;
  width: 100%;
  height: 100%;
}

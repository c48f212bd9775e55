figure {
  display: grid;
  grid-template-rows: 1fr auto;
  grid-template-columns: minmax(0, 1fr);
  margin: 0;
  overflow: hidden;
  border-radius: 1rem;
  background: var(--card);
  box-shadow: 0 0 0 1px var(--border);
}

/* An offer takes its room from the picture, so that the controls and the strip stay still. */
#picture {
  display: grid;
  grid-template-rows: 1fr auto;
  min-height: clamp(17rem, 48vh, 34rem);
}

.frame {
  position: relative;
}

canvas {
  position: absolute;
  inset: 0;
  width: 100%;
  height: 100%;
}

@media (max-width: 36rem) {
  #picture {
    min-height: 17rem;
  }
}

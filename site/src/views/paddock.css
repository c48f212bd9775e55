figure {
  display: grid;
  grid-template-rows: 1fr auto;
  grid-template-columns: minmax(0, 1fr);
  margin: 0;
  overflow: hidden;
  border-radius: 1rem;
  background: var(--card);
  box-shadow: 0 0 0 1px var(--border);
}

/* An offer takes its room from the picture, so that the controls and the strip stay still. */
#picture {
  display: grid;
  grid-template-rows: 1fr auto;
  min-height: clamp(17rem, 48vh, 34rem);
}

.frame {
  position: relative;
}

canvas {
  position: absolute;
  inset: 0;
  width: 100%;
  height: 100%;
}

#offer {
  display: flex;
  flex-wrap: wrap;
  align-items: center;
  gap: 0.25rem 0.75rem;
  padding: 0.3rem 1rem;
  border-bottom: 1px solid var(--border);
  font-variant-numeric: tabular-nums;
}

figcaption {
  padding: 0.55rem 1rem 0.6rem;
  font-size: inherit;
  font-variant-numeric: tabular-nums;
}

p {
  max-width: none;
  margin: 0;
}

#doing {
  color: var(--foreground);
  font-weight: 600;
}

#news {
  min-height: 1lh;
  color: var(--muted-foreground);
}

.kept {
  color: light-dark(#356d24, #93cf7c);
}

/* The lines wrap on a narrow screen, and the controls below mustn't jump when they do. */
@media (max-width: 70rem) {
  figcaption {
    min-height: 5.4rem;
  }
}

@media (max-width: 36rem) {
  figcaption {
    min-height: 7.6rem;
  }

  #picture {
    min-height: 17rem;
  }
}

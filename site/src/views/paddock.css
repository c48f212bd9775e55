figure {
  display: grid;
  grid-template-rows: 1fr auto;
  grid-template-columns: minmax(0, 1fr);
  margin: 0;
  overflow: hidden;
  border-radius: 1rem;
  background: var(--card);
  box-shadow: 0 0 0 1px var(--border);
}

.frame {
  position: relative;
  min-height: clamp(17rem, 48vh, 34rem);
}

canvas {
  position: absolute;
  inset: 0;
  width: 100%;
  height: 100%;
}

figcaption {
  padding: 0.55rem 1rem 0.6rem;
  font-size: inherit;
  font-variant-numeric: tabular-nums;
}

p {
  max-width: none;
  margin: 0;
}

#doing {
  color: var(--foreground);
  font-weight: 600;
}

#news {
  min-height: 1lh;
  color: var(--muted-foreground);
}

.kept {
  color: light-dark(#356d24, #93cf7c);
}

/* The lines wrap on a narrow screen, and the controls below mustn't jump when they do. */
@media (max-width: 70rem) {
  figcaption {
    min-height: 5.4rem;
  }
}

@media (max-width: 36rem) {
  figcaption {
    min-height: 7.6rem;
  }

  .frame {
    min-height: 17rem;
  }
}

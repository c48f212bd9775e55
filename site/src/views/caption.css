figcaption {
  padding: 0.55rem 1rem 0.6rem;
  font-size: inherit;
  font-variant-numeric: tabular-nums;
}

p {
  max-width: none;
  margin: 0;
}

#doing {
  color: var(--foreground);
  font-weight: 600;
}

#news {
  min-height: 1lh;
  color: var(--muted-foreground);
}

.kept {
  color: light-dark(#356d24, #93cf7c);
}

/* The lines wrap on a narrow screen, and the controls below mustn't jump when they do. */
@media (max-width: 70rem) {
  figcaption {
    min-height: 5.4rem;
  }
}

@media (max-width: 36rem) {
  figcaption {
    min-height: 7.6rem;
  }
}

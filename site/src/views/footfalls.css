.chart {
  display: grid;
  grid-template-columns: auto 3fr minmax(2rem, 1fr) 2.3rem;
  align-items: center;
  gap: 0.65rem 0.7rem;
  font-variant-numeric: tabular-nums;
}

small {
  color: var(--muted-foreground);
}

.end-column {
  grid-column: span 2;
}

.leg::first-letter {
  text-transform: uppercase;
}

.lane {
  position: relative;
  height: 1.1rem;
  overflow: hidden;
  border-radius: 0.3rem;
  background: var(--muted);
}

.lane div {
  position: absolute;
  height: 100%;
  background: light-dark(#6b4226, #c9a27c);
}

.firmness {
  height: 0.5rem;
}

.firmness div {
  background: #d9822f;
}

.stiffness {
  text-align: right;
}

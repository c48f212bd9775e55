.controls {
  display: flex;
  flex-direction: column;
  justify-content: space-between;
  gap: 0.9rem;
  padding: 1rem;
  border-radius: 1rem;
  background: var(--card);
  box-shadow: 0 0 0 1px var(--border);
}

.control {
  display: grid;
  gap: 0.35rem;
}

.pair {
  display: grid;
  grid-template-columns: 1fr auto;
  align-items: center;
  gap: 0.6rem;
}

.pair > .primary:first-child {
  min-height: 2.6rem;
  font-size: 1.05rem;
}

.heading {
  display: flex;
  align-items: baseline;
  justify-content: space-between;
  font-variant-numeric: tabular-nums;
}

.heading > :first-child {
  font-size: inherit;
  font-weight: 600;
}

small {
  color: var(--muted-foreground);
}

input[type="range"] {
  width: 100%;
  margin: 0;
}

.pair > small + button {
  min-width: 6.2rem;
}

.gauge {
  height: 0.5rem;
  margin-bottom: 0.2rem;
  overflow: hidden;
  border-radius: 1rem;
  background: var(--border);
}

.gauge div {
  height: 100%;
  background: #7da345;
  transition: width 0.3s;
}

.gauge.drowsy div {
  background: #d9822f;
}

.grounds {
  display: grid;
  grid-template-columns: repeat(4, 1fr);
  gap: 0.4rem;
}

.grounds button {
  min-width: 0;
  padding: 0 0 0.55rem;
  min-height: 2.6rem;
  border: 1px solid var(--border);
  background: linear-gradient(to top, var(--swatch) 0.6rem, var(--card) 0.6rem);
}

.grounds button[aria-pressed="true"] {
  border-color: var(--primary);
  box-shadow: 0 0 0 1.5px var(--primary);
  font-weight: 700;
}

/* In forced colors, the look writes a chosen button's name in a color that's made for this one. */
@media (forced-colors: active) {
  .grounds button[aria-pressed="true"] {
    border-color: Highlight;
    background: Highlight;
    box-shadow: none;
  }
}

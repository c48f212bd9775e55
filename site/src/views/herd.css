section {
  padding: 1rem;
  border-radius: 1rem;
  outline: none;
  background: var(--card);
  box-shadow: 0 0 0 1px var(--border);
}

h2 {
  margin: 0;
}

p {
  max-width: none;
  margin: 0 0 0.7rem;
  color: var(--muted-foreground);
}

p:last-child {
  margin: 0;
}

.who {
  display: flex;
  align-items: center;
  gap: 0.7rem;
}

.rank {
  display: grid;
  flex: none;
  place-items: center;
  width: 1.9rem;
  height: 1.9rem;
  border-radius: 50%;
  background: var(--muted);
  font-weight: 600;
}

.leader {
  background: #f5b93c;
  color: #3a2418;
}

.member {
  font-family: var(--font-heading);
  font-size: 1.1rem;
}

.title {
  display: block;
  color: var(--muted-foreground);
  font-weight: 400;
}

.twin {
  color: var(--primary-text);
  font-weight: 400;
  white-space: nowrap;
}

.choices {
  display: grid;
  gap: 0.3rem;
  padding: 0.3rem;
}

.trial {
  display: inline-block;
  padding-bottom: 0.1rem;
  border-bottom: 0.2rem solid var(--swatch);
  font-variant-numeric: tabular-nums;
  white-space: nowrap;
}

.reached_bottle {
  font-weight: 700;
}

.fell,
.fell small {
  color: light-dark(#a23b1e, #f0a088);
}

.lifts {
  display: block;
  width: 9.25rem;
  height: 3.5rem;
}

rect {
  fill: var(--muted);
}

text {
  fill: var(--muted-foreground);
  font-size: 10px;
}

circle {
  fill: light-dark(#18808a, #5fc4cc);
}

section :global(:is(tr, th)) {
  --row-background: var(--card);
  background: var(--card);
}

@media (max-width: 70rem) {
  .trial small {
    display: block;
    line-height: 1;
  }

  section :global(:is(th, td):not(:first-child)) {
    padding-inline: 0.4rem;
  }
}

/* At this width the table makes a card of each row. These put its four results side by side. */
@media (max-width: 48rem) {
  section :global(tbody tr) {
    display: grid;
    grid-template-columns: repeat(4, minmax(0, 1fr));
    align-items: stretch;
    gap: 0.5rem 0.4rem;
    padding: 0.8rem 0;
  }

  section :global(tbody tr > td[data-label]),
  section :global(tbody tr > td:last-child) {
    display: flex;
    flex-direction: column;
    align-items: start;
    justify-content: space-between;
    align-self: stretch;
    order: 0;
    height: auto;
    gap: 0.1rem;
    width: auto;
    margin: 0;
    padding: 0;
    text-align: start;
  }

  section :global(tbody td::before) {
    position: static;
    float: none;
    width: auto;
    margin: 0;
    font-size: 0.8rem;
  }

  section :global(td:first-child) {
    grid-column: 1 / -1;
  }

  section :global(td.chart-cell) {
    grid-column: span 2;
  }

  section :global(tbody tr > td:last-child) {
    grid-column: span 2;
    align-items: stretch;
    justify-content: end;
  }

  .trial {
    margin-top: auto;
  }

  .choices {
    padding: 0;
  }

  .lifts {
    max-width: 100%;
  }
}

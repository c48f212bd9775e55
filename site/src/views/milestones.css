ul {
  display: grid;
  grid-template-columns: repeat(auto-fit, minmax(min(17rem, 100%), 1fr));
  gap: 0.4rem;
  margin: 0;
  padding: 0;
  list-style: none;
}

li {
  display: grid;
  grid-template-columns: auto 1fr auto;
  align-items: center;
  gap: 0.7rem;
  margin: 0;
  padding: 0.35rem 0.7rem;
  border-radius: 0.6rem;
  background: var(--muted);
}

li.met {
  background: light-dark(#fbe3ad, #4d3a17);
}

small {
  display: block;
}

small,
li:not(.met) .when {
  color: var(--muted-foreground);
}

.when {
  font-variant-numeric: tabular-nums;
}

header {
  display: flex;
  flex-wrap: wrap;
  align-items: baseline;
  gap: 0.1rem 1rem;
  margin-bottom: 0.4rem;
}

h2,
p {
  margin: 0;
}

header p,
.legend {
  color: var(--muted-foreground);
}

.legend {
  display: flex;
  flex-wrap: wrap;
  gap: 0 1rem;
  margin: 0 0 0 auto;
  padding: 0;
  list-style: none;
}

li {
  margin: 0;
}

.legend li:not(.rest)::before {
  content: "";
  display: inline-block;
  width: 0.7rem;
  height: 0.7rem;
  margin-right: 0.4rem;
  border-radius: 50%;
  box-shadow: 0 0 0 2px #f1dfb8;
}

.helped::before { background: #18808a; }
.own::before { background: #4a2511; }
.whole::before { background: #f5b93c; }

.rest span {
  margin-right: 0.3rem;
  color: light-dark(#6f6fb0, #8f8fc4);
}

/* The sand stays light in dark mode, so that the prints can be seen. */
.sand {
  display: flex;
  min-height: 13.4rem;
  padding: 0 0.6rem;
  border-radius: 1rem;
  background: #f1dfb8;
  color: #5b4030;
  color-scheme: light;
  font-size: 0.7rem;
  font-variant-numeric: tabular-nums;
}

.ruler {
  display: flex;
  flex: none;
  flex-direction: column;
  justify-content: space-between;
  height: 10.5rem;
  margin: 1.3rem 0.5rem 0 0;
  line-height: 1rem;
  text-align: right;
}

.blank {
  margin: auto;
  padding: 1rem;
  font-size: 1rem;
}

/* A reversed row starts scrolled to its right end, and stays there as trails are added. */
.scroller {
  display: flex;
  flex: 1;
  flex-direction: row-reverse;
  overflow-x: auto;
  scrollbar-width: thin;
}

ol {
  display: flex;
  flex: none;
  margin: 0 auto 0 0;
  padding: 0.25rem 0.2rem;
  list-style: none;
}

.trail {
  display: grid;
  justify-items: center;
  gap: 0;
  width: 2.4rem;
  padding: 0;
  border-radius: 0.4rem;
  color: inherit;
  font-size: inherit;
  line-height: 1.2rem;
}

.trail.unaided {
  background: #f8cf78;
}

.trail:hover,
.trail[aria-pressed="true"] {
  background: #fdf3e1;
}

.trail[aria-pressed="true"] {
  box-shadow: inset 0 0 0 2px #1f7a80;
}

.unaided .result {
  font-weight: 700;
}

canvas {
  width: 2.4rem;
  height: 10.25rem;
}

.time {
  border-top: 0.25rem solid var(--swatch);
}

.slept {
  display: grid;
  place-items: center;
  width: 1.3rem;
  color: #6f6fb0;
  font-size: 0.9rem;
}

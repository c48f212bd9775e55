.report {
  width: 40rem;
  max-width: calc(100vw - 1.5rem);
  padding-bottom: 0;
}

h2 {
  margin: 0;
  font-size: 1.9rem;
}

hgroup p {
  margin: 0;
}

.stats {
  display: grid;
  grid-template-columns: repeat(auto-fit, minmax(7rem, 1fr));
  margin-bottom: 1rem;
}

/* A button has the focus as the report opens. If that were out of sight, a short screen would
   scroll down to it, and away from the title. */
footer {
  position: sticky;
  bottom: 0;
  margin-top: 0.75rem;
  padding-block: 0.75rem 1.5rem;
  background: inherit;
}

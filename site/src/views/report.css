.report {
  width: 40rem;
  max-width: calc(100vw - 1.5rem);
}

h2 {
  margin: 0;
  font-size: 1.9rem;
}

hgroup p {
  margin: 0;
}

.stats {
  display: grid;
  grid-template-columns: repeat(auto-fit, minmax(7rem, 1fr));
  margin-bottom: 1rem;
}

@import "stet/look";

@palette { color: #1f7a80; gray: warm }

:root {
  --font-heading: "Iowan Old Style", "Palatino Linotype", Palatino, Georgia, serif;
  --radius: 0.6rem;
}

html,
body {
  background: light-dark(#faf3e6, #1d1814);
}

main {
  display: grid;
  grid-template-columns: minmax(0, 1fr);
  gap: 0.9rem;
  max-width: 84rem;
  margin: 0 auto;
  padding: 0.9rem 1.25rem 2rem;
}

.play {
  display: grid;
  grid-template-columns: minmax(0, 1fr) 19.5rem;
  gap: 0.9rem;
}

.panels {
  display: grid;
  grid-template-columns: repeat(auto-fit, minmax(min(36rem, 100%), 1fr));
  gap: 0.9rem;
}

.panels section {
  padding: 1rem;
  border-radius: 1rem;
  background: var(--card);
  box-shadow: 0 0 0 1px var(--border);
}

.panels h2 {
  margin: 0;
}

.panels h2 + p {
  margin: 0 0 0.7rem;
  color: var(--muted-foreground);
}

#advice {
  display: flex;
  align-items: center;
  gap: 0.6rem;
  max-width: none;
  margin: 0;
  padding: 0.5rem 1rem;
  border-radius: 1rem;
  background: light-dark(#dcecea, #1b3537);
  color: light-dark(#14484c, #c4e6e4);
  font-size: 0.95rem;
}

#advice svg {
  flex: none;
}

.ground-straw { --swatch: #ecc55f; }
.ground-grass { --swatch: #9db85a; }
.ground-mud { --swatch: #8b6847; }
.ground-stones { --swatch: #b9ae9c; }

h2 {
  font-family: var(--font-heading);
  font-size: 1.25rem;
}

@media (max-width: 52rem) {
  main {
    padding-inline: 0.75rem;
  }

  .play {
    grid-template-columns: minmax(0, 1fr);
  }
}

header {
  display: flex;
  flex-wrap: wrap;
  align-items: center;
  gap: 0.5rem 1rem;
}

hgroup {
  display: flex;
  flex: 100 1 20rem;
  flex-wrap: wrap;
  align-items: baseline;
  gap: 0 1rem;
}

h1 {
  margin: 0;
  font-size: 2rem;
  letter-spacing: -0.01em;
}

p {
  margin: 0;
}

.buttons {
  display: flex;
}

.buttons button {
  padding-inline: 0.6rem;
}

.clock {
  flex: 1 1 9rem;
  min-width: min(13rem, 40vw);
}

.clock p {
  display: flex;
  justify-content: space-between;
  font-variant-numeric: tabular-nums;
}

.hour {
  position: relative;
  height: 0.5rem;
  margin-top: 0.2rem;
  overflow: hidden;
  border-radius: 1rem;
  background: light-dark(#e6dac3, #3d342b);
}

.hour div {
  position: absolute;
  height: 100%;
}

.spent {
  background: #d9822f;
}

.nap {
  background: #8f8fc4;
}

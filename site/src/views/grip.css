/* It covers only the calf and the hand, so that a finger elsewhere can still scroll the page. */
#grip {
  position: absolute;
  top: 0;
  left: 42%;
  height: 100%;
  aspect-ratio: 0.7;
  translate: -64%;
  cursor: grab;
  touch-action: none;
  user-select: none;
}

#grip.held {
  cursor: grabbing;
}

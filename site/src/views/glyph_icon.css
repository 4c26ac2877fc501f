svg {
  width: auto;
  height: var(--glyph-height, 1.8rem);
  fill: none;
  stroke: currentColor;
  stroke-width: 1.9;
  stroke-linecap: round;
}

.added {
  stroke: var(--added, var(--ember));
}

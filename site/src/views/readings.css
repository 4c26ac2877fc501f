aside {
  display: grid;
  grid-area: readings;
  align-content: start;
  gap: 0.5rem;
}

ol {
  display: grid;
  gap: 4px;
  margin: 0.3rem 0;
  padding: 0;
  counter-reset: reading;
}

li {
  display: flex;
  align-items: center;
  height: 2.5rem;
  margin: 0;
  padding-inline: 0.7rem;
  border: 1px solid transparent;
  border-radius: 7px;
  background: var(--board);
  counter-increment: reading;
}

li::before {
  content: counter(reading);
  flex: 0 0 1.4rem;
  color: var(--faded);
  font-size: 0.8rem;
}

li button {
  display: flex;
  flex: 1;
  align-items: center;
  height: 100%;
}

li:has(button:hover) {
  background: var(--edge);
}

li:has([aria-current="true"]) {
  border-color: var(--ember);
}

/* It takes the held word's place in its row, so it's in view on any screen, and no row moves. */
li .retry {
  flex: 0 0 7rem;
  justify-content: center;
  min-height: 0;
  margin-inline-end: -0.7rem;
  padding: 0 0.3rem;
  font-size: 0.8rem;
  font-weight: 700;
  line-height: 1.15;
  white-space: normal;
}

li:has(.retry) .word {
  width: 0;
  overflow: hidden;
}

.open {
  border: 1px dashed rgb(255 236 210 / 0.25);
  background: none;
}

.lost {
  background: none;
  color: var(--faded);
  font-style: italic;
}

.lost::before {
  content: "";
}

.word {
  margin-inline-start: auto;
  font: 1rem var(--font-heading);
  letter-spacing: 0.08em;
}

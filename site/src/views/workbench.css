.workbench,
.tools {
  display: grid;
  align-content: start;
  gap: 0.6rem;
}

.workbench {
  grid-area: workbench;
}

.workbench :global(#tile) {
  border-radius: 4% / 6.4%;
  box-shadow: 0 1rem 1.6rem -0.7rem rgb(0 0 0 / 0.7);
}

.workbench :global(#tile:focus-visible) {
  outline: 3px solid var(--gold);
  outline-offset: 3px;
}

.workable {
  cursor: crosshair;
  touch-action: none;
}

.tile {
  position: relative;
}

#run {
  position: absolute;
  inset: auto 1rem 0.3rem;
  display: flex;
  align-items: baseline;
  gap: 0.6rem;
  width: fit-content;
  max-width: calc(100% - 2rem);
  margin: 0 auto;
  padding: 0.15rem 0.8rem;
  border: 1px solid var(--edge);
  border-radius: 7px;
  background: #2a221d;
  white-space: nowrap;
  pointer-events: none;
}

/* A run that's too long to show loses its first letters, and not the ones just typed. */
#run strong {
  display: flex;
  justify-content: end;
  overflow: hidden;
  font: 1.15rem var(--font-heading);
  letter-spacing: 0.15em;
}

#run small {
  color: var(--faded);
}

#run.slipped {
  border-color: var(--ember);
  color: var(--ember);
}

.toolbar {
  display: flex;
  flex-wrap: wrap;
  align-items: center;
  gap: 0.4rem 1rem;
}

#advice {
  display: flex;
  flex: 100 1 15rem;
  align-items: center;
  min-height: 3.2rem;
  margin: 0;
  font: 1.1rem / 1.3 var(--font-heading);
}

.buttons {
  display: flex;
  flex: 1 1 auto;
  flex-wrap: wrap;
  gap: 0.3rem;
}

button {
  min-height: 2.75rem;
}

.primary {
  flex: 1 1 auto;
  min-width: 8rem;
  font-weight: 700;
}

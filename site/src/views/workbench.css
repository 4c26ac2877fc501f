.workbench,
.tools {
  display: grid;
  align-content: start;
  gap: 0.6rem;
}

.workbench {
  grid-area: workbench;
}

.workbench :global(#tile) {
  border-radius: 4% / 6.4%;
  box-shadow: 0 1rem 1.6rem -0.7rem rgb(0 0 0 / 0.7);
}

.workbench :global(#tile:focus-visible) {
  outline: 3px solid var(--gold);
  outline-offset: 3px;
}

.workable {
  cursor: crosshair;
  touch-action: none;
}

.toolbar {
  display: flex;
  flex-wrap: wrap;
  align-items: center;
  gap: 0.4rem 1rem;
}

#advice {
  display: flex;
  flex: 100 1 15rem;
  align-items: center;
  min-height: 3.2rem;
  margin: 0;
  font: 1.1rem / 1.3 var(--font-heading);
}

.buttons {
  display: flex;
  flex: 1 1 auto;
  flex-wrap: wrap;
  gap: 0.3rem;
}

button {
  min-height: 2.75rem;
}

.primary {
  flex: 1 1 auto;
  min-width: 8rem;
  font-weight: 700;
}

#menu {
  display: grid;
  grid-area: menu;
  grid-auto-columns: 1fr;
  grid-auto-flow: column;
  gap: 4px;
}

button {
  display: grid;
  place-content: center;
  place-items: center;
  gap: 0.2rem;
  min-height: 3.4rem;
  border-radius: 7px;
  background: var(--edge);
  font-size: 0.85rem;
}

button:hover {
  filter: brightness(1.2);
}

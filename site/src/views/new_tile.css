form {
  display: grid;
  grid-template-columns: minmax(0, 1fr) auto;
  gap: 0.5rem;
}

form button {
  align-self: end;
}

input,
button {
  min-height: 2.75rem;
}

input {
  font: 1.2rem var(--font-heading);
  letter-spacing: 0.08em;
  text-transform: uppercase;
}

#answer {
  font: 1.1rem / 1.3 var(--font-heading);
  overflow-wrap: anywhere;
}

ul {
  display: grid;
  gap: 4px;
  padding: 0;
  list-style: none;
}

li {
  margin: 0;
}

li button {
  display: flex;
  align-items: center;
  justify-content: space-between;
  width: 100%;
  padding-inline: 0.7rem;
  border-radius: 7px;
  background: var(--board);
  font: 1rem var(--font-heading);
}

li button:enabled:hover {
  background: var(--edge);
}

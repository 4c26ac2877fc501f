header {
  display: flex;
  flex-wrap: wrap;
  align-items: baseline;
  gap: 0 1rem;
  margin-block: 0.4rem 1rem;
}

h2 {
  font-size: 1.4rem;
}

p,
small {
  margin: 0;
  color: var(--faded);
}

ul {
  display: grid;
  grid-template-columns: repeat(6, minmax(0, 1fr));
  row-gap: 1.6rem;
  margin: 0;
  padding: 0;
  list-style: none;
}

.own-row {
  padding-block-end: 1.6rem;
}

li {
  margin: 0;
}

button {
  display: grid;
  justify-items: center;
  gap: 0;
  width: 100%;
}

button :global(canvas) {
  width: 90%;
  transition: translate 0.15s;
}

button:hover :global(canvas) {
  translate: 0 -4px;
}

/* The labels of a row meet, and make the plank that its tiles stand on. */
span {
  width: 100%;
  padding: 0.25rem 0;
  border-top: 3px solid #6d5039;
  background: #3d2c21;
  box-shadow: 0 8px 8px -6px black;
  font: 1rem var(--font-heading);
  text-align: center;
}

small {
  margin-inline-start: 0.3rem;
  font: 0.8rem var(--font-sans);
}

.mastered small {
  color: var(--gold);
}

[aria-current="true"] span {
  border-top-color: var(--ember);
  color: var(--ember);
}

@media (width < 44rem) {
  ul {
    grid-template-columns: repeat(3, minmax(0, 1fr));
  }
}

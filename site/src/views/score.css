#score {
  display: grid;
  grid-area: score;
  gap: 0.5rem;
}

h2 {
  margin: 0;
  font-size: 1.3rem;
  line-height: 1;
}

h2 strong {
  color: var(--ember);
  font-size: 2.6rem;
  font-weight: 500;
}

p {
  margin: 0;
  color: var(--faded);
}

.best {
  display: grid;
  place-content: center;
  min-height: 2.75rem;
  color: var(--ember);
  text-align: center;
}

button.best {
  border: 1px solid;
}

strong.best {
  font: 1.1rem var(--font-heading);
  border-block: 1px solid;
}

/* Above the tile it has to be low, so that the rack stays in view. */
@media (width < 58rem) {
  #score {
    grid-template-columns: 1fr auto;
    gap: 0 0.5rem;
    margin-block-end: 0.25rem;
  }

  .best {
    grid-area: 1 / 2 / 3;
  }

  h2 strong {
    font-size: 1.7rem;
  }

  p {
    grid-column: 1;
    font-size: 0.8rem;
  }
}

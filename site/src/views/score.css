#score {
  display: grid;
  grid-area: score;
  gap: 0.5rem;
}

h2 {
  margin: 0;
  font-size: 1.3rem;
  line-height: 1;
}

h2 strong {
  color: var(--ember);
  font-size: 2.6rem;
  font-weight: 500;
}

p {
  margin: 0;
  color: var(--faded);
}

/* Above the tile it has to be low, so that the rack stays in view. */
@media (width < 58rem) {
  #score {
    gap: 0 0.5rem;
  }

  h2 strong {
    font-size: 1.7rem;
  }

  p {
    font-size: 0.8rem;
  }
}

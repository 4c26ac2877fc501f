#score {
  display: grid;
  grid-area: score;
  gap: 0.5rem;
}

h2 {
  margin: 0;
  font-size: 1.3rem;
  line-height: 1;
}

h2 strong {
  color: var(--ember);
  font-size: 2.6rem;
  font-weight: 500;
}

p {
  margin: 0;
  color: var(--faded);
}

#today {
  color: var(--gold);
}

.exhibit {
  display: grid;
  place-content: center;
  min-height: 2.75rem;
  color: var(--ember);
  text-align: center;
}

button.exhibit {
  border: 1px solid;
}

strong.exhibit {
  font: 1.1rem var(--font-heading);
  border-block: 1px solid;
}

/* What was sent is blue, so that it's never taken for the player's own. */
#sent {
  --ember: #9cc4f0;
  display: grid;
  gap: 0.4rem;
  padding: 0.4rem 0.7rem;
  border-radius: 7px;
  background: rgb(90 150 220 / 0.16);
}

#sent p {
  color: var(--ember);
}

/* Above the tile it has to be low, so that the rack stays in view. */
@media (width < 58rem) {
  #score {
    grid-template-columns: 1fr auto;
    gap: 0 0.5rem;
    margin-block-end: 0.25rem;
  }

  .exhibit {
    grid-area: 1 / 2 / 3;
  }

  #today {
    line-height: 1.1;
  }

  #today ~ .exhibit {
    grid-row-end: 4;
    align-self: center;
  }

  #sent {
    grid-column: 1 / 3;
    grid-template-columns: 1fr auto;
    align-items: center;
    margin-block-start: 0.25rem;
    padding-block: 0.2rem;
  }

  #sent .exhibit {
    grid-area: auto;
  }

  h2 strong {
    font-size: 1.7rem;
  }

  p {
    grid-column: 1;
    font-size: 0.8rem;
  }
}

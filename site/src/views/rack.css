.rack {
  display: grid;
  grid-template-columns: repeat(14, minmax(0, 1fr));
  gap: 5px;
}

button {
  display: grid;
  place-content: center;
  place-items: center;
  gap: 2px;
  height: 3.4rem;
  border-radius: 7px;
  background: var(--edge);
  touch-action: manipulation;
}

.letter {
  background: var(--board);
  color: #9a8d80;
}

.letter.fits {
  --added: #2465b3;
  background: var(--slip);
  color: var(--clay);
  box-shadow: inset 0 -3px #8a4a33;
}

button:hover {
  filter: brightness(1.1);
}

small {
  color: inherit;
  font-size: 0.65rem;
  line-height: 1;
}

@media (width < 36rem) {
  .rack {
    grid-template-columns: repeat(7, minmax(0, 1fr));
  }
}

.help {
  width: min(40rem, 100vw - 1.5rem);
  max-width: none;
}

ol li {
  margin-block: 0.4rem;
}

ul,
ul li {
  display: flex;
  flex-wrap: wrap;
  align-items: center;
  gap: 5px;
  padding: 0;
}

ul li {
  --glyph-height: 1.6rem;
  margin: 0;
  padding: 0.4rem 0.6rem;
  border-radius: 7px;
  background: var(--board);
}

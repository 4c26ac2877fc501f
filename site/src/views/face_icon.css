.face {
  --glyph-height: 1.5rem;
  display: flex;
}

/* As on the tile, the spaces share their sides, and the word's are shaded as one band. */
.space {
  display: flex;
  margin-inline-end: -1px;
  padding: 3px;
  border: 1px solid #6e6156;
}

.used {
  background: rgb(255 236 210 / 0.1);
}

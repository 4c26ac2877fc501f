textarea {
  min-height: 0;
  word-break: break-all;
  resize: none;
}

#copied {
  min-height: 1lh;
  color: var(--gold);
}

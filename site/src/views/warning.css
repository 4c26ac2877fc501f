.alert {
  display: flex;
  align-items: center;
  justify-content: space-between;
  padding-block: 0.2rem;
}

p {
  margin: 0;
}

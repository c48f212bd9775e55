.alert {
  display: flex;
  align-items: center;
  justify-content: space-between;
  gap: 1rem;
  max-width: none;
  border-radius: 1rem;
}

p {
  max-width: none;
  margin: 0;
}

button {
  flex: none;
}

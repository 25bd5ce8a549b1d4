.helper {
  display: grid;
  gap: 0.6rem;
  padding: 0.9rem 1rem;
  border-radius: var(--radius);
  border: 1px dashed var(--ring);
  font-size: 0.9rem;

  p { margin: 0 }
}

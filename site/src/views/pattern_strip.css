.strip {
  display: grid;
  grid-template-columns: max-content repeat(var(--rounds), minmax(0, 1fr));
  align-items: center;
  justify-items: center;
  gap: 0.45rem 0.2rem;
  padding: 0.7rem 0.8rem;
  border-radius: var(--radius);
  background: var(--night);
  color: var(--night-text);
  font-size: 0.78rem;
}

.label { justify-self: start; padding-inline-end: 0.3rem }

.dot {
  width: min(100%, 1.25rem);
  aspect-ratio: 1;
  border: 1px solid var(--night-line);
  border-radius: 50%;
  background: var(--night-raised);

  &[data-glow="unknown"] { border: 1px dashed #8493bd; background: none }
  &[data-glow="lit"] { border: none; background: var(--glow); box-shadow: 0 0 0.5rem #ffc94d80 }
}

.slip { outline: 2px solid var(--trouble); outline-offset: 2px }

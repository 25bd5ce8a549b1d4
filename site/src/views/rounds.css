.strip {
  display: grid;
  grid-auto-columns: minmax(0, 1fr);
  grid-auto-flow: column;
  gap: clamp(0.1rem, 0.6vw, 0.3rem);

  button {
    display: grid;
    justify-content: stretch;
    gap: 0.3rem;
    min-width: 0;
    padding: 0.45rem 0.15rem 0.4rem;
    border-radius: 0.45rem;
    color: var(--muted-foreground);
    font-size: 0.9rem;
    text-align: center;

    &:hover { background: var(--secondary) }

    &[aria-current="true"] {
      background: var(--card);
      box-shadow: inset 0 0 0 1.5px var(--ring);
      color: var(--foreground);
      font-weight: 700;
    }
  }
}

.track {
  height: 0.3rem;
  margin-inline: 0.15rem;
  overflow: hidden;
  border-radius: 0.15rem;
  background: var(--accent);

  span {
    display: block;
    height: 100%;
    background: var(--ring);
    transition: width 0.2s;
  }
}

header {
  display: flex;
  align-items: center;
  justify-content: space-between;
  gap: 1rem;
}

#old-retests {
  display: grid;
  justify-items: start;
  gap: 0.5rem;

  p { margin: 0 }
}

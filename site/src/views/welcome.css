.welcome {
  padding-top: clamp(0rem, 2vw, 1.5rem);

  @media (width >= 56rem) {
    grid-template-rows: auto 1fr;

    aside { grid-area: 1 / 2 / span 2 }
  }
}

.pitch { --gap: 1.5rem; padding-top: clamp(0.5rem, 3vw, 2.5rem) }

h2 {
  font-size: clamp(2.1rem, 5vw, 3.4rem);
  line-height: 1.05;
  letter-spacing: -0.02em;

  em { display: block; color: var(--primary-text) }
}

.lead { font-size: 1.15rem }

.row { --gap: 0.6rem }

button {
  min-height: 3rem;
  padding-inline: clamp(0.7rem, 3vw, 1.25rem);
  font-size: clamp(0.95rem, 3vw, 1.05rem);
}

ol {
  display: grid;
  gap: 0.6rem;
  margin: 0;
  padding-inline-start: 1.4rem;

  li { margin: 0 }
  li::marker { color: var(--primary-text); font-weight: 700 }
}

.show {
  display: grid;
  gap: 0.5rem;

  > :global(.channel-board) { grid-template-columns: repeat(20, minmax(0, 1fr)); gap: 2px }
  > :global(.channel-board > span) { padding-block: 0.25rem; font-size: clamp(0.5rem, 1.1vw, 0.75rem) }
}

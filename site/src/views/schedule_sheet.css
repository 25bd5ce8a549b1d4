.sheet { --gap: 1.25rem }

section { --gap: 0.5rem }

header {
  display: flex;
  flex-wrap: wrap;
  align-items: start;
  justify-content: space-between;
  gap: 0.75rem;
}

.stats { grid-template-columns: repeat(3, minmax(0, 1fr)); gap: 1rem }

.stats dd { font-size: clamp(1.3rem, 5.5vw, 2rem) }

.stats dd small { font: 400 0.9rem var(--font-sans); letter-spacing: normal; white-space: nowrap }

.channel {
  display: inline-block;
  min-width: 2.2rem;
  padding: 0.15rem 0.3rem;
  border-radius: 0.35rem;
  background: var(--glow);
  color: var(--glow-ink);
  font-weight: 700;
  text-align: center;
}

.two-lines {
  display: grid;

  small { color: var(--muted-foreground); font-size: 0.8rem }
}

/* On a phone, a word as short as "Bedroom" needs its cell's padding to stay whole. */
:global(td:not(:last-child)) .two-lines { margin-inline-end: -0.75rem }

.two-lines,
.faults :is(small, .badge) { white-space: normal; overflow-wrap: anywhere }

.faults .row { flex-wrap: wrap; row-gap: 0 }
.faults .badge { max-width: 100% }

.shared {
  margin: 0;
  padding: 0;
  list-style: none;

  li {
    display: flex;
    align-items: center;
    justify-content: space-between;
    gap: 0.75rem;
    margin: 0.4rem 0 0;
  }
}

.faults button { flex: none }

.round-sheet { width: 52rem; max-width: calc(100vw - 1.5rem) }

header {
  display: flex;
  align-items: center;
  justify-content: space-between;
  gap: 1rem;
}

ol {
  display: grid;
  gap: 0.9rem;
  margin: 1rem 0 0;
  padding: 0;
  list-style: none;
}

li { margin: 0; break-inside: avoid }

p { margin: 0 0 0.3rem; font-size: 0.9rem }

@media print, (width >= 40rem) {
  li > :global(.channel-board) { grid-template-columns: repeat(20, minmax(0, 1fr)); gap: 2px }
  li :global(.channel-board > span) { padding-block: 0.1rem }
}

/* On paper, a channel that's on has a box round it, which needs no background. */
@media print {
  li > :global(.channel-board) { padding: 0; background: none }
  li :global(.channel-board > span) { background: none; box-shadow: none; color: gray }
  li :global(.channel-board > span.on) { outline: 1.5px solid black; outline-offset: -2px; color: black }
}

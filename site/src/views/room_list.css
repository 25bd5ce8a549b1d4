.room {
  display: grid;
  flex: 1;
  gap: 0.5rem;
  min-width: 0;
}

header {
  display: grid;
  grid-template-columns: minmax(0, 1fr) auto auto;
  align-items: center;
  gap: 0.4rem;

  input { font-weight: 600 }
}

/* A room's fields look like plain text until they're pointed at. */
:is(input, select):not(:hover, :focus) {
  border-color: transparent;
  background-color: transparent;
  box-shadow: none;
}

.lamps { gap: 0.35rem; min-height: 0 }

.lamps > :global(li) {
  gap: 0;
  max-width: 100%;
  padding: 0 0.15rem;
  border-radius: 1rem;
  background: var(--muted);
  font-size: 0.875rem;
}

.lamp-name { flex: 0 1 auto; min-width: 0; white-space: normal; overflow-wrap: anywhere }

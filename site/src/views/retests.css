header {
  display: flex;
  align-items: baseline;
  justify-content: space-between;
  gap: 1rem;

  span { flex: none }
}

h2 { margin: 0 }

h3 { margin: 0; font-size: 1rem }

.trip { --gap: 0.25rem }

.trip li > span { overflow-wrap: anywhere }

.queued .row { flex: none }

.accept { margin-top: 0.4rem }

.editor { --gap: 2rem }

section { --gap: 0.75rem }

.fields {
  display: grid;
  grid-template-columns: minmax(0, 1fr) 9.5rem;
  align-items: start;
  gap: 0.75rem;
}

.new-room { border-style: dashed }

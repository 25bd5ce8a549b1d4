.order {
  font-size: 1.15rem;
  font-weight: 600;
}

.go { width: 100%; min-height: 3.25rem; font-size: 1.05rem }

.lamp,
.onward {
  display: flex;
  align-items: center;
  justify-content: space-between;
  gap: 1rem;
}

.lamp { min-height: 6rem }

.onward span { overflow-wrap: anywhere }

.where { margin: 0; color: var(--muted-foreground); font-size: 1.1rem }

h3 {
  margin: 0;
  font: 700 clamp(1.6rem, 7vw, 2.4rem)/1.15 var(--font-heading);
  overflow-wrap: anywhere;
}

.answers {
  display: grid;
  grid-template-columns: 1fr 1fr;
  gap: 0.75rem;

  button {
    min-height: 6rem;
    font-size: 1.5rem;
    font-weight: 700;
    touch-action: manipulation;

    &:hover { filter: brightness(1.08) }
    &:active { scale: 0.97 }
  }

  :global(svg) { width: 1.75rem; height: 1.75rem }
}

.lit { border-color: #d99a12; background: var(--glow); color: var(--glow-ink) }
.dark-answer { border-color: var(--night-line); background: var(--night-raised); color: white }

.reminder { font-size: 0.875rem }

.key {
  display: inline-flex;
  margin-inline-start: 0.3rem;
  font-size: 0.8rem;

  :global(kbd) {
    border-color: currentColor;
    border-radius: 0.25rem;
    background: none;
    color: inherit;
    opacity: 0.85;
  }

  @media (hover: none), (width < 30rem) { display: none }
}

.echo {
  display: flex;
  flex-wrap: wrap;
  gap: 0 0.5rem;
  min-height: 1.5rem;
  color: var(--muted-foreground);
}

.glimpse {
  flex: none;
  box-sizing: border-box;
  width: 6rem;
  height: 6rem;
  padding-inline: 1rem;
  overflow: hidden;
  border-radius: var(--radius);
  background: var(--night);
}

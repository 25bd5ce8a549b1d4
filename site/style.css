@import "stet/look";

@palette { color: #e8a013; gray: warm; buttons: ink }

/* Lamplight, and the night behind it, look the same whether the page is light or dark. */
:root {
  --radius: 0.7rem;
  --font-size: 1rem;
  --font-heading: "Iowan Old Style", "Palatino Linotype", Palatino, Charter, Georgia, serif;
  --glow: #ffc94d;
  --glow-core: #fff3c9;
  --glow-ink: #3b2700;
  --night: #131a2c;
  --night-raised: #222c47;
  --night-line: #46547c;
  --night-text: #b4bfdc;
  --trouble: #ff8f7a;
}

.app {
  max-width: 78rem;
  margin-inline: auto;
  padding: 0 clamp(0.75rem, 3vw, 2rem) 3rem;
}

/* A name may have no spaces to wrap at. */
:is(h2, h3, p, strong) { overflow-wrap: anywhere }

.bar {
  display: flex;
  align-items: center;
  gap: 0.25rem;
  padding-block: 0.75rem;

  h1 {
    margin: 0 auto 0 0;
    font-size: clamp(0.95rem, 4vw, 1.3rem);

    button { display: flex; align-items: center; gap: 0.5rem; font: inherit }
    svg { color: var(--primary-text) }
  }
}

.practice-notice {
  margin: 0 0 0.5rem;
  color: var(--muted-foreground);
  font-size: 0.875rem;
}

h2 { font: 700 1.45rem/1.2 var(--font-heading) }

/* The work is on the left and the house is on the right, or under it on a narrow screen. */
.workspace {
  display: grid;
  gap: 1.5rem 2.5rem;
  align-items: start;
  grid-template-columns: minmax(0, 1fr);

  @media (width >= 56rem) {
    grid-template-columns: minmax(0, 1fr) minmax(0, 1fr);

    > aside { position: sticky; top: 1rem }
  }

  > aside { display: grid; gap: 0.75rem }
}

.steps { margin-bottom: 1.25rem }

/* These only catch the focus when a button in them goes. Tab stops at neither, so they need no
   frame, which any key would then draw. */
:is(.card, .workspace)[tabindex="-1"]:focus-visible { outline: none }

.caption {
  margin: 0;
  color: var(--muted-foreground);
  font-size: 0.875rem;
  text-align: center;
}

.channel-board {
  display: grid;
  grid-template-columns: repeat(10, minmax(0, 1fr));
  gap: 0.3rem;
  padding: 0.6rem;
  border-radius: var(--radius);
  background: var(--night);

  > * {
    display: block;
    min-width: 0;
    padding: 0.45rem 0;
    border-radius: 0.35rem;
    background: var(--night-raised);
    color: var(--night-text);
    font-size: clamp(0.7rem, 3vw, 0.9rem);
    font-variant-numeric: tabular-nums;
    text-align: center;
    transition: background-color 0.25s, color 0.25s;
  }

  > :disabled { background: none; opacity: 0.45 }

  > .on {
    background: var(--glow);
    box-shadow: 0 0 0.6rem #ffc94d70;
    color: var(--glow-ink);
    font-weight: 700;
  }
}

@media print {
  .bar, .steps, .workspace > aside, .screen-only { display: none }
  .workspace { display: block }
}

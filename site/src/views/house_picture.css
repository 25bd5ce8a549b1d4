.night {
  --lamp-width: clamp(1.5rem, 6.5vw, 2rem);
  --wall: #0a0f1c;
  --star: radial-gradient(circle, #dfe6ff 0 1px, transparent 1.6px) no-repeat;
  overflow: hidden;
  padding: 1.5rem 0 0;
  border-bottom: 1.1rem solid #1b2b28;
  border-radius: 1rem;
  background:
    radial-gradient(circle at calc(100% - 3.2rem) 2.4rem, #f2ecd8 0 0.8rem, #f2ecd822 0.86rem, transparent 2.4rem),
    var(--star) 5% 1.9rem / 4px 4px,
    var(--star) 14% 0.8rem / 4px 4px,
    var(--star) 41% 1.3rem / 4px 4px,
    var(--star) 57% 0.6rem / 4px 4px,
    var(--star) 72% 1.6rem / 4px 4px,
    var(--star) 2.5% 8rem / 4px 4px,
    var(--star) 97.5% 10rem / 4px 4px,
    linear-gradient(#18214a, #3a3562);
  color: var(--night-text);
}

.roof {
  height: 4.2rem;
  margin: 0 3% -1px;
  background: var(--wall);
  clip-path: polygon(0 100%, 17% 22%, 24% 22%, 24% 0, 29% 0, 29% 22%, 83% 22%, 100% 100%);
}

.floor {
  display: flex;
  flex-wrap: wrap;
  gap: 4px;
  margin-inline: 6%;
  padding: 0 7px 8px;
  background: var(--wall);
}

/* What's under or round the house runs the whole width of the picture. */
.floor-basement,
.floor-outside {
  margin-inline: 0;
  padding: 8px calc(6% + 7px) 0;
  background: #1b2b28;
}

.floor-outside .room { background: #24382f }

.vacant {
  flex: 1;
  margin: 0;
  padding: 4rem 1rem;
  background: var(--night-raised);
  text-align: center;
}

.room {
  display: flex;
  flex-direction: column;
  justify-content: space-between;
  min-width: 3.5rem;
  min-height: 5.8rem;
  overflow: hidden;
  background-color: var(--night-raised);
  transition: background-color 0.35s;

  &:has([data-glow="lit"]) { background-color: #54432f }
}

.ceiling {
  display: flex;
  flex-wrap: wrap;
  justify-content: space-evenly;
  padding-inline: 0.2rem;
}

.room-name {
  padding: 0 0.4rem 0.25rem;
  color: #d5dcf0;
  font-size: 0.75rem;
  text-align: center;
  overflow-wrap: anywhere;
}

.lamp {
  display: grid;
  justify-items: center;
  align-content: start;
  gap: 0;
  width: auto;
  min-width: var(--lamp-width);
  min-height: 3.6rem;
  padding: 0;
  border-radius: 0 0 0.6rem 0.6rem;
  background: none;
  color: white;

  .pendant { width: var(--lamp-width) }
  &:hover { background: #ffffff18 }
  &:focus-visible { outline: 2px solid white; outline-offset: -2px }
  &[aria-current="true"] { background: #7cc4ff30; box-shadow: inset 0 0 0 2px #7cc4ff }
}

.tag {
  z-index: 1;
  font-size: 0.75rem;
  font-weight: 700;
  font-variant-numeric: tabular-nums;
  line-height: 1.1rem;
}

.trouble .tag {
  min-width: 1.1rem;
  padding-inline: 0.25rem;
  border-radius: 0.55rem;
  background: var(--trouble);
  color: #3a0d04;
  text-align: center;
}

.pendant {
  display: block;
  width: 100%;
  height: auto;
  overflow: visible;
  pointer-events: none;

  * { transition: fill 0.25s, opacity 0.25s }
}

.cord { stroke: #6b7aa6; stroke-width: 1.2 }
.shade { fill: #6b7aa6 }
.bulb { fill: #0e1424; stroke: var(--night-line) }

.beam {
  fill: var(--glow);
  opacity: 0;
  mask-image: linear-gradient(black, transparent);
}

.pendant-unknown {
  .shade { fill: var(--night-raised); stroke: #8493bd; stroke-dasharray: 2.5 2 }
  .bulb { opacity: 0 }
}

.pendant-lit {
  .shade { fill: var(--glow) }
  .bulb { fill: var(--glow-core); stroke: none; filter: drop-shadow(0 0 4px var(--glow)) }
  .beam { opacity: 0.5 }
}

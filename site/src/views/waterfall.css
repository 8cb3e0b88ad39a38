.steps { display: grid; grid-template-columns: auto 1fr auto; margin-inline: -.5rem }

.step {
  display: grid;
  grid-column: 1 / -1;
  grid-template-columns: subgrid;
  align-items: center;
  gap: 1rem;
  padding: .4rem .5rem;
  border-radius: .35rem;
  text-align: start;
}

button.step:hover, button.step[aria-pressed=true] { background: color-mix(in srgb, var(--layer) 13%, transparent) }

.name::before {
  content: "";
  display: inline-block;
  width: .6rem;
  height: .6rem;
  margin-inline-end: .5rem;
  border-radius: 50%;
  background: var(--layer);
}

.track { position: relative; height: 1.15rem }

.bar {
  position: absolute;
  height: 100%;
  min-width: 2px;
  border-radius: 2px;
  background: var(--layer);
  transition: left .2s, width .2s;
}

.figure { min-width: 6.2em; text-align: end; font-variant-numeric: tabular-nums }

.whole {
  --layer: var(--foreground);
  margin-top: .25rem;
  padding-top: .6rem;
  border-top: 1px solid var(--border);
  border-radius: 0;
  font-weight: 700;
}

@media (max-width: 32rem) {
  .step { row-gap: .2rem }
  .track { grid-area: 2 / 1 / 3 / -1; height: .5rem }
  .figure { grid-column: 3 }
}

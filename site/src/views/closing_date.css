.row { --gap: .35rem }
.slider { position: relative; flex: 1; min-height: 10rem; margin-inline: .6rem; container-type: inline-size }

svg { position: absolute; inset: 2rem 0 0; width: 100%; height: calc(100% - 2rem); overflow: visible }
g { opacity: .5 }
g.closing { opacity: 1 }
rect { fill: var(--layer) }
line { stroke: var(--muted-foreground); vector-effect: non-scaling-stroke }

.cursor { position: absolute; inset-block: 0; border-left: 1px dashed var(--foreground) }

.cursor span {
  position: absolute;
  padding: .15rem .6rem;
  border-radius: 1rem;
  color: var(--sheet);
  background: var(--foreground);
  font-size: .85rem;
  font-weight: 700;
  white-space: nowrap;
  translate: -50%;
}

.slider:has(:focus-visible) .cursor span { outline: 2px solid var(--ring); outline-offset: 2px }

/* The real slider lies unseen over the chart. Its thumb is one column wide, so the two line up. */
input { position: absolute; inset: 0; width: 100%; height: 100%; margin: 0; padding: 0; opacity: 0; appearance: none; cursor: ew-resize; touch-action: pan-y }
input:disabled { cursor: default }
input::-webkit-slider-thumb { width: calc(100cqw / 29); height: 12rem; appearance: none }
input::-moz-range-thumb { width: calc(100cqw / 29); height: 12rem }

.axis { position: relative; height: 1rem; margin: -.4rem .6rem 0; color: var(--muted-foreground); font-size: .8rem }
.axis span { position: absolute; white-space: nowrap; translate: -50% }

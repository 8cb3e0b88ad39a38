.face-off {
  display: grid;
  grid-template-columns: 1fr auto 1fr;
  align-items: center;
  gap: 1rem 2rem;
  padding: 1.1rem 2rem;
  border-radius: var(--radius);
  color: #f6f1e6;
  /* The overlapping circles are seigaiha, the pattern of open sea. */
  background:
    linear-gradient(90deg, #1b2b4d 18%, #1b2b4db0 30%, #1b2b4d 42% 58%, #1b2b4db0 70%, #1b2b4d 82%),
    radial-gradient(circle at 50% 100%, #0000 30%, #8fb0e0 32% 35%, #0000 37% 48%, #8fb0e0 50% 53%, #0000 55%) 0 0 / 44px 22px,
    #1b2b4d;
}

h2 { margin: 0; font: 600 1rem var(--font-sans); color: inherit; overflow-wrap: anywhere }
p { margin: 0; color: #b9c6df; font-size: .875rem }
strong { font: 400 1.9rem/1.25 var(--font-heading); font-variant-numeric: lining-nums tabular-nums }
.change, strong { white-space: nowrap }
.buyer { text-align: end }

.gap { min-width: 19rem; text-align: center }
.gap h2 { color: #e9c98a; font-size: .8rem; letter-spacing: .08em; text-transform: uppercase }
.gap strong { font-size: 2.9rem; line-height: 1.15 }

@media (max-width: 70rem) {
  .face-off { background: #1b2b4d }
}

@media (max-width: 56rem) {
  .face-off { grid-template-columns: 1fr 1fr; align-items: end; gap: 1rem; padding: 1rem }
  .gap { grid-area: 1 / 1 / 2 / 3; min-width: 0 }
  .gap strong { font-size: 2.3rem }
  h2 { font-size: .85rem }
  strong { font-size: 1.25rem }
}

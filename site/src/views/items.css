.two-lines.seller, .two-lines.buyer, .gap { white-space: nowrap; font-variant-numeric: tabular-nums }
.chips { display: flex; flex-wrap: wrap; gap: .3rem }

/* These keep the columns still while the closing date is dragged. */
@media (min-width: 84rem) {
  .seller, .buyer, .gap { display: grid; min-width: 6.3rem }
  .chips { width: 21.5rem }
}
.layer-chip i { font-style: normal }
.two-lines .mark { color: var(--vermilion) }
.earlier { margin: 0; font-size: .9rem }

.seller, .buyer, .gap { white-space: nowrap; font-variant-numeric: tabular-nums }
.chips { display: flex; flex-wrap: wrap; gap: .3rem }

/* These keep the columns still while the closing date is dragged. */
@media (min-width: 78rem) {
  .seller, .buyer, .gap { display: grid; min-width: 6.3rem }
  .chips { width: 23rem }
}
.layer-chip i { font-style: normal }

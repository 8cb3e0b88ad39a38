.two-lines { display: grid; line-height: 1.3 }
.two-lines small { color: var(--muted-foreground); font-size: .8rem }
.seller, .buyer, .gap { white-space: nowrap; font-variant-numeric: tabular-nums }
.chips { display: flex; flex-wrap: wrap; gap: .3rem }
.reference { font-weight: 700; text-align: start }
.layer-chip i { font-style: normal }

.item-sheet { width: min(40rem, 100vw); max-width: 100vw }
.item-sheet[open] { display: flex; flex-direction: column; gap: 1.1rem }
.item-sheet > *, h2, h3, p { margin: 0 }

.heading { display: grid; grid-template-columns: 1fr auto auto; align-items: start; gap: .75rem }
h2, .heading strong { font: 700 1.6rem/1.3 var(--font-heading); overflow-wrap: anywhere }
.story { font: 1.2rem/1.45 var(--font-heading) }
figcaption { color: var(--muted-foreground); font-size: .85rem; text-align: center }

.facing { display: grid; grid-template-columns: 1fr 1fr; gap: .75rem }
.lines { display: grid; align-content: start; gap: .4rem; overflow-wrap: anywhere }
h3 { color: var(--muted-foreground); font: 600 .85rem var(--font-sans) }
.line { display: grid; padding: .6rem .75rem; border: 1px solid transparent; border-radius: .4rem; background: var(--paper) }
.line small { color: var(--muted-foreground) }
.late { border: 1px dashed var(--input); background: none }

.difference { display: flex; flex-wrap: wrap; align-items: center; justify-content: space-between; gap: .5rem }

@media (max-width: 32rem) {
  .facing { grid-template-columns: 1fr }
}

.agreement { flex-flow: row wrap; align-items: end; gap: .75rem 1rem }
.example { margin-inline-start: auto }

.guide { display: grid; grid-template-columns: repeat(auto-fill, minmax(16rem, 1fr)); gap: .8rem 2rem; margin: 0 }
dt { min-height: 1.6rem; display: flex; align-items: center; gap: .5rem; color: var(--foreground); font-weight: 700 }
dd { margin: 0; color: var(--muted-foreground); font-size: .9rem }

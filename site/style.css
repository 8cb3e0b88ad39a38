@import "stet/look";

@palette { color: #27457e; gray: warm }

:root {
  --radius: .6rem;
  --font-size: 15px;
  --font-heading: "Iowan Old Style", "Palatino Linotype", Palatino, "Hiragino Mincho ProN", "Liberation Serif", serif;
  --paper: light-dark(#f5f1e8, #141311);
  --sheet: light-dark(#fffefb, #1f1d1a);
  --vermilion: light-dark(#c63d26, #f07a62);
  --background: var(--sheet);
}

html { background: var(--paper) }

/* Each layer has one color, wherever it's drawn. */
.layer-transit { --layer: light-dark(#2a7ab0, #5fb0e5) }
.layer-exchange { --layer: light-dark(#d09a1e, #e8bb52) }
.layer-fees { --layer: light-dark(#4f9463, #78c28e) }
.layer-dispute { --layer: var(--vermilion) }
.layer-unresolved { --layer: light-dark(#857b99, #a79dbd) }

.app { max-width: 86rem; margin-inline: auto; padding: 0 clamp(.75rem, 2.5vw, 2rem) 3rem }

.top-bar { display: flex; flex-wrap: wrap; align-items: center; gap: .25rem 2rem; padding-block: .7rem }
.tools { --gap: .25rem; margin-inline-start: auto }
.top-bar h1 { margin: 0; display: flex; align-items: center; gap: .6rem; font-size: 1.4rem; white-space: nowrap }

.top-bar h1 svg {
  width: 1.8rem;
  height: 1.8rem;
  padding: .3rem;
  border-radius: .35rem;
  color: #fff;
  background: #c63d26;
}

.screen { display: grid; grid-template-columns: minmax(0, 1fr); gap: 1rem }
.pair { display: grid; grid-template-columns: repeat(auto-fit, minmax(min(28rem, 100%), 1fr)); gap: 1rem }

.panel {
  display: flex;
  flex-direction: column;
  gap: .7rem;
  min-width: 0;
  padding: 1rem 1.25rem;
  border: 1px solid var(--border);
  border-radius: var(--radius);
  background: var(--sheet);
}

.panel > header {
  display: flex;
  flex-wrap: wrap;
  align-items: center;
  justify-content: space-between;
  gap: .5rem 1rem;
  min-height: 2.25rem;
}

.panel h2 { margin: 0; font: 700 1.3rem var(--font-heading) }

.layer-chip {
  display: inline-flex;
  align-items: center;
  gap: .35em;
  padding: .1rem .55rem;
  border-left: 3px solid var(--layer);
  border-radius: .25rem;
  background: color-mix(in srgb, var(--layer) 14%, transparent);
  font-size: .8rem;
  white-space: nowrap;
}

/* The tabs are numbered, since they're the steps of the work. */
.steps-bar { counter-reset: step; border: 0; box-shadow: none }
.steps-bar [role=tab]::before { content: counter(step) / ""; counter-increment: step; color: var(--vermilion); font-weight: 700 }

.two-lines { display: grid; white-space: normal; line-height: 1.3 }
.two-lines small { color: var(--muted-foreground); font-size: .8rem; font-weight: 400 }
.reference { font-weight: 700; text-align: start }
.posting { min-width: 12.5rem; font-size: .85rem }
.posting span + span { padding-inline-start: 1em }

.notice {
  --tone: var(--primary);
  display: flex;
  margin: 0;
  flex-wrap: wrap;
  align-items: center;
  justify-content: space-between;
  gap: .4rem 1rem;
  padding: .4rem .5rem .4rem 1.25rem;
  border-radius: var(--radius);
  background: color-mix(in srgb, var(--tone) 13%, var(--sheet));
  font-size: .9rem;
}

.notice > span { flex: 1 1 18rem }
.notice.trouble { --tone: var(--vermilion) }

/* The tables are a little tighter than usual, so that they fit a small laptop. */
@media (48rem <= width < 84rem) {
  .panel :is(th, td):not(:first-child) { padding-inline: .5rem }
}

@media (max-width: 40rem) {
  .steps-bar { order: 1; width: 100% }
  .panel { padding-inline: .9rem }
}

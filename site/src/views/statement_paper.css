.paper { gap: 1.4rem; padding: clamp(1rem, 3.5vw, 2.75rem); border-radius: 2px; box-shadow: 0 2px 14px #0001 }
.paper h2 { font-size: 1.6rem }
h3, p, dl, dd { margin: 0 }

.letterhead { display: flex; flex-wrap: wrap; justify-content: space-between; gap: 1rem }
.letterhead > :first-child { display: grid; flex: 1 1 18rem; align-content: start; gap: .35rem; overflow-wrap: anywhere }
.stage { color: var(--vermilion); font-weight: 700 }

.seals { display: flex; align-self: start; border: 1px solid var(--input) }
.seal-box { display: grid; grid-template-rows: auto 6rem; place-items: center; width: 6.2rem }
.seal-box + .seal-box { border-left: 1px solid var(--input) }
.seal-box small { width: 100%; border-bottom: 1px solid var(--input); text-align: center }

.seal {
  display: grid;
  grid-template: 1fr auto 1fr / minmax(0, 1fr);
  align-items: center;
  width: 5.2rem;
  height: 5.2rem;
  overflow: hidden;
  border: 2.5px solid;
  border-radius: 50%;
  color: var(--vermilion);
  font: .9rem/1.3 var(--font-heading);
  text-align: center;
  rotate: -7deg;
}

.seal span { font-size: .75rem }
.seal b { overflow: hidden; padding: .15rem .2rem; border-block: 1.5px solid; text-overflow: ellipsis; white-space: nowrap }

@media (prefers-reduced-motion: no-preference) {
  .seal { animation: stamp .3s ease-in }
}

@keyframes stamp {
  from { opacity: 0; scale: 2 }
}

.group { display: flex; flex-wrap: wrap; gap: .3rem 1rem; padding-top: 1rem; border-top: 1px solid var(--border) }
h3 { flex: 1 1 10rem; font: 700 1.1rem var(--font-heading) }
dl { display: block; flex: 2 1 18rem }
dl > div { display: flex; justify-content: space-between; gap: 1rem; padding-block: .15rem }
dt { color: inherit; font: inherit }
dd { font-variant-numeric: tabular-nums }
.total { margin-top: .2rem; border-top: 1px solid; border-bottom: 3px double; font-weight: 700 }

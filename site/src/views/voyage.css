.voyage { position: relative; min-width: min(10rem, 11vw); height: 2.4rem; overflow: hidden; color: var(--input) }
.at-sea { color: var(--layer) }
span { position: absolute }

.route { top: calc(50% - 1px); height: 2px; background: currentColor }

.route::before, .route::after {
  content: "";
  position: absolute;
  top: -3px;
  width: 8px;
  height: 8px;
  border: 2px solid;
  border-radius: 50%;
}

.route::before { left: -4px; background: var(--sheet) }
.route::after { right: -4px; background: currentColor }

.closing { inset-block: 0; border-left: 1px dashed var(--muted-foreground) }

.ship {
  top: 50%;
  display: grid;
  padding: .2rem;
  border-radius: 50%;
  color: var(--sheet);
  background: var(--layer);
  font-size: .8rem;
  translate: -50% -50%;
}

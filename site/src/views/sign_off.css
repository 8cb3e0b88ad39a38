.signing { display: grid; grid-template-columns: minmax(0, 1fr) 22rem; align-items: start; gap: 1rem }
.stack { --gap: 1rem }
p, form { margin: 0 }
form .primary { width: 100% }

@media (max-width: 56rem) {
  .signing { grid-template-columns: minmax(0, 1fr) }
}

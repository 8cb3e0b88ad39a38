button { min-width: 8.6rem; white-space: nowrap }
button[aria-pressed=true] { color: var(--primary-foreground); background: var(--primary) }

@media (max-width: 48rem) {
  button { min-width: 5.4rem }
}

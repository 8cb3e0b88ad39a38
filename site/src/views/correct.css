.two-lines { min-width: 12rem }
.policy { margin: 0; font-size: .9rem }
.posting { font-size: .85rem; white-space: nowrap }
.posting span + span { padding-inline-start: 1em }

.policy { margin: 0; font-size: .9rem }
.posting { min-width: 12.5rem; font-size: .85rem }
.posting span + span { padding-inline-start: 1em }

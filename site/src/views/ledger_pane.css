.panel { --code-min-height: 21rem; --code-max-height: 21rem; align-items: stretch; text-align: start }
.panel :global(:is(pre, code, textarea)) { tab-size: 12 }
.what-was-read { display: grid; gap: .25rem; font-size: .9rem }
.what-was-read p { margin: 0; white-space: normal; overflow-wrap: anywhere }

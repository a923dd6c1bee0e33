.paste { width: 42rem; max-width: calc(100vw - 2rem) }
form { gap: 0.75rem }
h2, p { margin: 0 }
textarea { height: min(16rem, 35dvh); field-sizing: fixed; font-family: ui-monospace, monospace; font-size: 0.875rem }
.findings { min-height: 1.5rem }
footer > :global(:first-child) { margin-inline-end: auto }
.offer { display: grid; grid-template-columns: auto 1fr; align-items: baseline; gap: 0.25rem 0.75rem; margin: 0 }
.offer dd { margin: 0; overflow-wrap: anywhere }

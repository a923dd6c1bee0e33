.editor { display: grid; gap: 0.875rem; align-content: start; padding: 1rem 1.25rem; overflow-y: auto }
.heading { display: flex; flex-wrap: wrap; gap: 0.625rem; align-items: end }
.heading :global(.time-field) { width: 5.25rem; padding-inline: 0.5rem }
.note { display: grid; flex: 1 1 12rem; grid-template-columns: minmax(0, 1fr) auto; gap: 0.625rem; align-items: end }

.wording { position: relative }
.wording textarea { min-height: 0; font-family: var(--font-spoken); font-size: 1.0625rem; resize: none }
.wording.used textarea { box-shadow: inset 4px 0 var(--narration) }
.measure { position: absolute; inset: 0 0 auto auto; line-height: 1.3; color: var(--muted-foreground) }
.measure strong { color: var(--foreground) }

.choices { display: flex; flex-wrap: wrap; gap: 0.5rem 1rem; align-items: center }

@media (height < 52rem) {
  .editor { gap: 0.5rem; padding-block: 0.625rem }
  .heading label, .wording label { gap: 0.25rem }
  .wording textarea { padding-block: 0.3rem }
}

.script { padding: 1rem 1.25rem 2rem }
h2 { font: 1.5rem var(--font-spoken) }
hgroup { margin-bottom: 0.75rem }

.narration { display: grid; justify-items: start; margin-inline: -0.5rem; padding: 0.125rem 0.5rem; border-radius: 0.25rem; white-space: normal; overflow-wrap: anywhere }
.words { font: 1.125rem/1.35 var(--font-spoken) }
.prompt { color: var(--muted-foreground) }
.freeze-note { padding: 0 0.375rem; border-radius: 0.25rem; background: color-mix(in srgb, var(--freeze) 35%, transparent); color: var(--foreground) }

.scene-heading { break-after: avoid }
.scene-heading h3 { margin: 0.5rem 0 0; font-size: 0.9375rem; white-space: normal; overflow-wrap: anywhere }

.omissions { margin-top: 1.25rem; padding-left: 0.875rem; border-left: 3px solid var(--lacking) }
.omissions ul { margin: 0.25rem 0 0; padding: 0; list-style: none }

@media screen {
  .script { overflow-y: auto }
  .now { background: color-mix(in srgb, var(--narration) 30%, transparent) }
}

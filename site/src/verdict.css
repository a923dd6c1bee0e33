.verdict {
  --tone: var(--muted-foreground);
  display: grid;
  grid-template-columns: minmax(0, 1fr) auto;
  gap: 0.375rem;
  align-items: center;
  padding: 0.5rem 0.75rem 0.625rem;
  border: 1px solid color-mix(in srgb, var(--tone) 45%, transparent);
  border-radius: var(--radius);
  background: color-mix(in srgb, var(--tone) 11%, transparent);
}

.verdict.fits { --tone: var(--narration) }
.verdict.lacking { --tone: var(--lacking) }
.verdict p { grid-column: 1 / -1; margin: 0 }
.verdict button { grid-area: 1 / 2 }

.gauge {
  grid-column: 1 / -1;
  height: 0.5rem;
  border-radius: 0.25rem;
  background: repeating-linear-gradient(120deg, var(--lacking) 0 4px, transparent 4px 7px);
  overflow: hidden;
}

.gauge span { display: block; height: 100%; background: var(--narration) }

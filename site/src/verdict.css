.verdict {
  --tone: var(--muted-foreground);
  display: grid;
  gap: 0.375rem;
  justify-items: start;
  padding: 0.75rem 0.875rem;
  border: 1px solid color-mix(in srgb, var(--tone) 45%, transparent);
  border-radius: var(--radius);
  background: color-mix(in srgb, var(--tone) 11%, transparent);
}

.verdict.fits { --tone: var(--narration) }
.verdict.lacking { --tone: var(--lacking) }
.verdict p { margin: 0 }

.gauge {
  width: 100%;
  height: 0.5rem;
  border-radius: 0.25rem;
  background: repeating-linear-gradient(120deg, var(--lacking) 0 4px, transparent 4px 7px);
  overflow: hidden;
}

.gauge span { display: block; height: 100%; background: var(--narration) }

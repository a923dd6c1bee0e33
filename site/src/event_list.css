.events { margin: 0; padding: 0.375rem; list-style: none; overflow-y: auto; box-shadow: 0 0 0 1px var(--border) }
.events li { margin: 0 }

.event-row {
  display: grid;
  grid-template-columns: minmax(0, 1fr) auto;
  gap: 0 0.5rem;
  align-items: center;
  width: 100%;
  padding: 0.3rem 0.625rem;
  border-radius: var(--radius);
  text-align: start;
}

.event-row:hover { background: var(--muted) }
.event-row[aria-current="true"] { background: var(--accent); box-shadow: inset 3px 0 var(--primary) }
.event-name { overflow: hidden; font-weight: 600; text-overflow: ellipsis; white-space: nowrap }
.event-facts { grid-row: 2; color: var(--muted-foreground); font-size: 0.75rem }
.badge { grid-row: 1 / 3; grid-column: 2 }
.badge.placed { background: color-mix(in srgb, var(--narration) 30%, transparent); color: var(--foreground) }
.badge.frozen { background: color-mix(in srgb, var(--freeze) 35%, transparent); color: var(--foreground) }

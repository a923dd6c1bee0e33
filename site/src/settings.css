.settings { display: grid; grid-template-columns: minmax(0, 1fr) auto; gap: 1.25rem; align-items: center; padding-top: 0.75rem; border-top: 1px solid #ffffff1c }
.slider { grid-template-columns: 1fr auto; gap: 0 0.5rem }
.slider input { grid-column: 1 / -1; width: 100% }
.amount { color: var(--muted-foreground) }
.length { display: flex; gap: 0.5rem; align-items: center; margin-inline: 0.5rem; color: var(--muted-foreground) }

@media (width < 40rem) {
  .length { margin: 0 }
  .length :global(input) { width: 5rem }
}

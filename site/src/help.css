.welcome { margin: 0; padding: 0.4rem 1rem; background: color-mix(in srgb, var(--narration) 22%, var(--background)) }

.help { width: 54rem; max-width: calc(100vw - 2rem) }
h2 { outline: none }
h3 { margin: 1rem 0 0.375rem }
.parts { display: grid; grid-template-columns: 2fr 1fr; gap: 0 2.5rem }
.parts :is(ol, ul, p) { margin-block: 0.375rem }
footer { display: flex; gap: 0.5rem; justify-content: end; margin-top: 1rem }

@media (max-width: 40rem) {
  .parts { grid-template-columns: 1fr }
}

@media print {
  .welcome { display: none }
}

.app { display: flex; flex-direction: column; }

.top-bar {
  display: flex;
  flex-wrap: wrap;
  gap: 0.25rem;
  align-items: center;
  padding: 0.5rem 1rem;
  border-bottom: 1px solid var(--border);
}

h1 { display: flex; gap: 0.5rem; align-items: center; margin: 0 0.75rem 0 0; font-size: 1.0625rem; white-space: nowrap }

.film-title {
  flex: 1 1 10rem;
  min-width: 0;
  border-color: transparent;
  background: none;
  box-shadow: none;
  font-family: var(--font-spoken);
  font-size: 1.125rem;
}

.film-title:hover { border-color: var(--border) }

main { display: grid; flex: 1; min-height: 0; grid-template: minmax(0, 1fr) auto / minmax(0, 1fr) minmax(21rem, 32%) }
.side { display: grid; grid-template: minmax(0, 1fr) auto / minmax(0, 1fr); gap: 1rem; padding: 1rem; background: var(--booth); color: var(--foreground) }

/* A wide window is filled, and its parts scroll. A narrow one stacks them. */
@media screen and (width >= 62rem) {
  .app { height: 100dvh; min-height: 38rem }
}

@media screen and (width < 62rem) {
  main { display: flex; flex-direction: column }
  .side { order: -2 }
}

@media (width < 40rem) {
  .top-bar { column-gap: 0; justify-content: space-between }
  .top-bar :global(.ghost) { width: 2rem; min-width: 0; padding: 0 }
  .film-title { flex-basis: 55% }
}

@media print {
  .top-bar, .side { display: none }
  main { display: block }
}

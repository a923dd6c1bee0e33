.app { display: flex; flex-direction: column; height: 100dvh }

.top-bar {
  display: flex;
  gap: 0.25rem;
  align-items: center;
  padding: 0.5rem 1rem;
  border-bottom: 1px solid var(--border);
}

h1 { display: flex; gap: 0.5rem; align-items: center; margin: 0 0.75rem 0 0; font-size: 1.0625rem; white-space: nowrap }

.film-title {
  flex: 1;
  min-width: 0;
  border-color: transparent;
  background: none;
  box-shadow: none;
  font-family: var(--font-spoken);
  font-size: 1.125rem;
}

.film-title:hover { border-color: var(--border) }

main { display: grid; flex: 1; min-height: 0; grid-template: minmax(0, 1fr) auto / minmax(0, 1fr) minmax(22rem, 35%) }
.side { display: grid; grid-template-rows: minmax(0, 1fr) auto; gap: 1rem; padding: 1rem; background: var(--booth); color: var(--foreground) }

.workbench { display: grid; grid-template: auto minmax(0, 1fr) / minmax(0, 1fr) }

.bar {
  display: flex;
  flex-wrap: wrap;
  gap: 0 1rem;
  align-items: end;
  justify-content: space-between;
  padding: 0 1rem;
  border-bottom: 1px solid var(--border);
}

.bar :global([role="tablist"]) { border: 0; box-shadow: none }
.bar :global([role="tab"]) { height: 3rem }
.actions { display: flex; flex-wrap: wrap; gap: 0.5rem; padding: 0.5rem 0 }

.step-number {
  display: inline-grid;
  place-items: center;
  width: 1.25rem;
  height: 1.25rem;
  border-radius: 50%;
  background: var(--muted);
  font-size: 0.75rem;
}

.panel { display: grid; grid-template: minmax(0, 1fr) / minmax(0, 1fr); margin: 0; padding: 0 }
.empty { align-self: center; border: 0 }
.events-panel { display: grid; grid-template: minmax(0, 1fr) / minmax(15rem, 2fr) minmax(0, 3fr) }

@media (width < 62rem) {
  .panel { min-height: 20rem }
}

@media (width < 40rem) {
  .step-number { display: none }
  .events-panel { grid-template: fit-content(15rem) auto / minmax(0, 1fr) }
}

@media print {
  .workbench, .panel { display: block }
  .bar { display: none }
}

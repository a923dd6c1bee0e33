.preview { display: grid; grid-template: minmax(0, 1fr) auto / minmax(0, 1fr); gap: 0.75rem; min-height: 0 }

.screen {
  display: grid;
  grid-template-rows: 1.5rem minmax(0, 1fr) minmax(5.5rem, auto);
  min-height: 12rem;
  padding: 0.75rem 1rem;
  border-radius: 0.75rem;
  background: radial-gradient(ellipse at 50% 35%, #21384a, #090f16 78%);
  box-shadow: inset 0 0 0 1px #ffffff1c;
  color: #f2f5f8;
  overflow: hidden;
  transition: box-shadow 0.2s;
}

.screen.frozen { box-shadow: inset 0 0 0 2px var(--freeze), inset 0 0 3.5rem #7fe0f255 }

.overlay { display: flex; gap: 0.75rem; justify-content: space-between; align-items: center; color: #a9b8c6; font-size: 0.8125rem; white-space: nowrap }
.scene-name { flex: 1; min-width: 0; overflow: hidden; color: var(--scene); text-overflow: ellipsis }
.freeze-left { display: flex; gap: 0.375rem; align-items: center; color: var(--freeze) }

.picture { display: grid; gap: 0.25rem; align-content: center; overflow: hidden; text-align: center }
.picture small { color: #a9b8c6; font-size: 0.6875rem; letter-spacing: 0.14em; text-transform: uppercase }
.picture p { margin: 0; font: italic 1.75rem/1.2 var(--font-spoken); overflow-wrap: anywhere }

.captions { display: grid; gap: 0.25rem; align-content: center; justify-items: center; text-align: center }
.caption { margin: 0; padding: 0.25rem 0.625rem; border-radius: 0.375rem; background: #000a; font-size: 1.0625rem; overflow-wrap: anywhere }
.caption.protected { color: var(--protected) }
.caption.narrator { color: #a8946a; font: 1.25rem/1.35 var(--font-spoken) }
.said { color: var(--narration) }

.transport { display: flex; gap: 0.75rem; align-items: center }
.transport input { flex: 1; min-width: 0; accent-color: var(--narration) }
.clock { color: var(--muted-foreground); white-space: nowrap }

.play {
  flex: none;
  width: 2.75rem;
  height: 2.75rem;
  padding: 0;
  border: 0;
  border-radius: 50%;
  background: var(--narration);
  color: #1d1503;
}

.play :global(svg) { fill: currentColor }

.pins { position: relative }

.pin {
  --size: 1.625rem;
  position: absolute;
  z-index: 1;
  bottom: 0;
  display: flex;
  align-items: center;
  justify-content: center;
  padding: 0;
  width: var(--size);
  height: var(--size);
  min-height: 0;
  border-radius: 50%;
  background: #93a1b0;
  box-shadow: 0 0 0 2px var(--booth);
  color: #14100a;
  translate: -50%;
  cursor: grab;
  touch-action: none;
}

.pin :global(svg) { width: calc(var(--size) * 0.6); height: calc(var(--size) * 0.6) }
.pin.essential { --size: 1.875rem }
.pin.extra { --size: 1.375rem }
.pin.placed { background: var(--narration) }
.pin.lacking { background: var(--lacking) }
.pin[aria-current="true"] { z-index: 2; box-shadow: 0 0 0 2px var(--booth), 0 0 0 4px white }

.stay { position: absolute; bottom: 0.5625rem; height: 0.5rem; border-right: 2px solid #c3cdd8; background: #93a1b070; pointer-events: none }
.stay.selected { z-index: 1; border-color: white; background: #ffffffa0 }

.timeline {
  --lanes: 1.5rem 2.375rem 1.125rem 2.75rem 2.75rem;
  display: grid;
  grid-column: 1 / -1;
  grid-template-columns: auto minmax(0, 1fr);
  border-top: 1px solid #ffffff1c;
  background: var(--booth);
  color: var(--foreground);
}

.bar { display: flex; grid-column: 1 / -1; gap: 0.25rem; align-items: center; padding: 0.375rem 1rem }

.lane-names { display: grid; grid-template-rows: var(--lanes); align-items: center; padding-left: 1rem; color: var(--muted-foreground); font-size: 0.75rem }
.lane-names :nth-child(1) { grid-row: 2 }
.lane-names :nth-child(2) { grid-row: 4 }
.lane-names :nth-child(3) { grid-row: 5 }
.lane-names :nth-child(4) { grid-row: 6 }
.has-scenes :is(.lane-names, .track) { grid-template-rows: var(--lanes) 1.125rem }

/* The padding leaves room for a pin at either end of the film. */
.scroller { display: flex; padding: 0 1.25rem 0.75rem; overflow: auto hidden; scrollbar-width: thin }
.track { position: relative; display: grid; flex: none; grid-template: var(--lanes) / 100%; user-select: none }

.ruler { position: relative; border-bottom: 1px solid #ffffff26; overflow: hidden; cursor: col-resize; touch-action: none }
.tick { position: absolute; bottom: 0; padding-left: 0.25rem; border-left: 1px solid #ffffff40; color: var(--muted-foreground); font-size: 0.6875rem }

.reach { position: absolute; inset-block: 1.5rem 0; border-inline: 1px dashed #f6bd4b70; background: #f6bd4b17; pointer-events: none }
.chosen-start { position: absolute; z-index: 1; inset-block: 1.5rem 0; border-left: 2px dashed var(--narration); translate: -1px; pointer-events: none }
.chosen-start::before { content: ""; position: absolute; left: -2px; border: 6px solid transparent; border-left: 10px solid var(--narration) }

.threads { width: 100%; height: 100%; overflow: visible }
.threads path { fill: none; stroke: var(--narration); stroke-width: 1.5; vector-effect: non-scaling-stroke }

.lane { position: relative }

.block {
  position: absolute;
  top: 0;
  height: 2.5rem;
  min-height: 0;
  padding: 0;
  border-radius: 0.25rem;
  box-shadow: inset 0 0 0 1px #0006;
  color: #10141a;
  font-size: 0.6875rem;
  line-height: 1.25;
  text-align: start;
  container-type: inline-size;
  overflow: hidden;
}

.block span { display: -webkit-box; margin: 0 0.25rem; overflow: hidden; -webkit-box-orient: vertical; -webkit-line-clamp: 2; text-overflow: ellipsis }
.cue { background: var(--narration) }
.cue[aria-current="true"] { box-shadow: 0 0 0 2px white }
.sound { display: grid; grid-template-columns: 100%; align-items: center }
.sound.dialogue { background: #3c5473; color: #e9f0f9 }
.sound.protected { background: repeating-linear-gradient(120deg, #5b4593 0 5px, #4d3a80 5px 10px); color: #f1eaff }

.freeze { position: absolute; top: -0.25rem; height: 3rem; border-left: 3px solid var(--freeze); color: var(--freeze); pointer-events: none }
.freeze span { display: flex; gap: 0.125rem; align-items: center; margin: -0.875rem 0 0 0.125rem; font-size: 0.6875rem; white-space: nowrap }
.freeze.before-change { border-right: 3px solid var(--freeze); border-left: 0; translate: -100% }
.freeze.before-change span { margin-right: 0.125rem }

.scene { position: absolute; color: var(--scene); font-size: 0.6875rem; line-height: 1.125rem; overflow: hidden }
.scene span { display: block; margin: 0 0.3125rem; overflow: hidden; text-overflow: ellipsis; white-space: nowrap }
.scene-change { position: absolute; inset-block: 0; border-left: 2px solid var(--scene); translate: -1px; pointer-events: none }

.playhead { position: absolute; z-index: 1; inset-block: 0; border-left: 2px solid white; translate: -1px; pointer-events: none }
.playhead::before { content: ""; position: absolute; left: -7px; border: 6px solid transparent; border-top: 8px solid white }
.playhead.moving { transition: left 0.1s linear }

/* A letter or two would only be clutter. The tooltip still has the words. */
@container (width < 2rem) {
  .block span { opacity: 0 }
}

@media (height < 48rem) {
  .timeline { --lanes: 1.25rem 2.25rem 1rem 2.25rem 2.25rem }
  .bar { padding-block: 0.125rem }
  .scroller { padding-bottom: 0.25rem }
  .block { height: 2rem }
  .reach, .chosen-start { top: 1.25rem }
  .freeze { height: 2.5rem }
}

@media (width < 62rem) {
  .timeline { order: -1 }
}

@media (width < 40rem) {
  .timeline { grid-template-columns: minmax(0, 1fr) }
  .lane-names { display: none }
}

@media print {
  .timeline { display: none }
}

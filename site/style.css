@import "stet/look";

@palette { color: #27607a; gray: cool }

/* Each kind of thing has one color, which is the same in the lists, the timeline and the preview. */
:root {
  --narration: #f6bd4b;
  --dialogue: #7f9cc4;
  --protected: #b79af0;
  --freeze: #7fe0f2;
  --scene: #8fdc9f;
  --lacking: #ff7d70;
  --booth: #131b24;
  --font-size: 14px;
  --font-spoken: "Iowan Old Style", Charter, Georgia, "Liberation Serif", serif;
  font-variant-numeric: tabular-nums;
}

.time-field { width: 6rem }

/* The tables are Stet's own, so they're restyled from here. Their fields look like text until they're used. */
:is(.sound-table, .scene-table) { max-height: 100%; margin: 0; padding: 0; border: 0; border-radius: 0 }
:is(.sound-table, .scene-table) :is(input, select) { width: 100% }
:is(.sound-table, .scene-table) :is(input, select):not(:hover, :focus) { border-color: transparent; background-color: transparent; box-shadow: none }
.sound-table table { min-width: 46rem }
:is(.sound-table, .scene-table) td { padding: 0.125rem 0.25rem }
:is(.sound-table, .scene-table) .time-field { text-align: end }
.sound-table th:nth-child(n + 3), .scene-table th:nth-child(2) { padding-inline-start: 1rem; text-align: start }

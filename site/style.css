@import "stet/look";

@palette { color: #27607a; gray: cool }

/* Each kind of thing has one color, which is the same in the lists, the timeline and the preview. */
:root {
  --narration: #f6bd4b;
  --dialogue: #7f9cc4;
  --protected: #b79af0;
  --freeze: #7fe0f2;
  --lacking: #ff7d70;
  --booth: #131b24;
  --font-size: 14px;
  --font-spoken: "Iowan Old Style", Charter, Georgia, "Liberation Serif", serif;
  font-variant-numeric: tabular-nums;
}

.time-field { width: 6rem }

@import "stet/look";

@palette { color: #17707a; gray: warm }

:root {
  --font-heading: "Iowan Old Style", Charter, Georgia, "Liberation Serif", serif;
  --pinned-room: 6.5rem;
  scroll-padding-top: var(--pinned-room);
  --paper: light-dark(#f6f2ea, #151413);
  --track: light-dark(#efebe3, #2b2927);
  --bar: light-dark(#6fb5b8, #3a8a90);
  --picked: light-dark(#f0b13c, #c08a22);
  --picked-soft: light-dark(#fdf2d8, #3a2f17);
  --higher: light-dark(#0d5f9e, #8cc4f5);
  --lower: light-dark(#b0401a, #f5a07d);
}

html, body { background: var(--paper) }

/* In a very tall window, a click could add a scroll bar, and so move its answer sideways. */
:root:has(.results):not(:has(:modal)) { overflow-y: scroll }

h1, h2, h3, p { margin: 0 }
h1, h2, h3 { font-family: var(--font-heading); letter-spacing: -0.01em }

.panel {
  margin: 0;
  min-width: 0;
  padding: 1.1rem 1.25rem;
  border: 1px solid var(--border);
  border-radius: 14px;
  background: var(--card);
}

.panel tr:not(:hover), .panel thead tr { --row-background: var(--card) }
.panel thead th { background: var(--card) }
.panel :is(h2, h3) { font-size: 1.25rem; line-height: 1.25 }

.eyebrow {
  color: var(--muted-foreground);
  font-size: 0.72rem;
  font-weight: 600;
  letter-spacing: 0.06em;
  text-transform: uppercase;
}

.note { color: var(--muted-foreground); font-size: 0.8rem; line-height: 1.4 }
.verdict-higher { color: var(--higher) }
.verdict-lower { color: var(--lower) }

@media (prefers-reduced-motion: reduce) {
  * { transition: none !important }
}

/* Forced colors drop backgrounds. So each bar and swatch opts out, and is drawn in these. */
@media (forced-colors: active) {
  :root {
    --foreground: CanvasText;
    --card: Canvas;
    --track: Canvas;
    --bar: Highlight;
    --picked: Highlight;
  }

  /* The system has a color for these, which fading would make too faint. */
  button:disabled { opacity: 1 }
}

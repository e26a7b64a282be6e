.question {
  --figure-columns: 2.7rem 2.9rem 3rem;
  display: flex;
  flex-direction: column;
  gap: 0.25rem;
}

header { position: relative; display: grid; gap: 0.2rem }
header :global(.eyebrow) { padding-inline-end: 5rem }
header button { position: absolute; top: -0.45rem; right: -0.5rem; color: var(--muted-foreground) }

.column-names {
  display: grid;
  grid-template-columns: minmax(0, 1fr) var(--figure-columns);
  margin-top: 0.5rem;
  font-size: 0.72rem;
  text-align: end;
}

.answers { display: grid; margin-inline: -0.5rem }

.shaky { --bar: repeating-linear-gradient(135deg, #8a847ba0 0 2px, #8a847b30 2px 5px) }

/* Two lines are kept for caveats, so that cards don't jump under the pointer when they appear. */
.caveats { display: grid; align-content: end; min-height: 2lh; margin-top: auto }

.base-strip { display: flex; height: 4px; overflow: hidden; border-radius: 2px }
.base-strip span { transition: flex-grow 0.4s }

.base {
  display: flex;
  flex-wrap: wrap;
  gap: 0 0.6rem;
  margin: 0.4rem 0 0;
  padding: 0;
  font-size: 0.74rem;
  list-style: none;
}

.base li { margin: 0 }
.base strong { color: var(--foreground); font-weight: 500 }

.base i {
  display: inline-block;
  width: 0.5rem;
  height: 0.5rem;
  margin-inline-end: 0.25rem;
  border-radius: 2px;
}

.answered { background: light-dark(#8a847b, #a39d94) }
.skipped { background: light-dark(#e2a58c, #9c624a) }
.not-asked { background: light-dark(#e2ddd3, #45413d) }

@media (forced-colors: active) {
  /* Figures gets a border, which would cross the heading on a touch screen. */
  header :global(h2) { margin-top: 0.6rem }

  .shaky { --bar: repeating-linear-gradient(135deg, Highlight 0 2px, Canvas 2px 5px) }

  .answered, .skipped, .not-asked { forced-color-adjust: none; box-shadow: inset 0 0 0 1px CanvasText }
  .answered { background: CanvasText }
  .skipped { background: repeating-linear-gradient(90deg, CanvasText 0 1px, Canvas 1px 3px) }
  .not-asked { background: Canvas }
}

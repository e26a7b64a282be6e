/* A label is never narrower than its longest word, and what doesn't fit beside it goes below. */
.answer {
  position: relative;
  display: flex;
  flex-wrap: wrap;
  gap: 0.2rem 0;
  align-items: baseline;
  justify-content: end;
  width: 100%;
  padding: 0.3rem 0.5rem 0.45rem;
  border-radius: 8px;
  font-variant-numeric: tabular-nums;
  text-align: end;
}

.label { flex: 1; text-align: start }
.mark { font-size: 0.78rem; font-weight: 600; white-space: nowrap }
.mark:not(:empty) { margin-inline-start: 0.25rem }
.numbers { display: grid; grid-template-columns: var(--figure-columns); align-items: baseline }
.share { font-weight: 700 }
.margin, .count { color: var(--muted-foreground); font-size: 0.8rem }

.track {
  position: relative;
  width: 100%;
  height: 11px;
  border-radius: 3px;
  background: var(--track);
}

.track > span { position: absolute; transition: left 0.4s, width 0.4s, background-color 0.2s }
.bar { inset-block: 0; left: 0; border-radius: 3px; background: var(--bar) }

.whisker {
  inset-block: 2px;
  border-inline: 1px solid var(--foreground);
  background: linear-gradient(var(--foreground) 0 0) center / 100% 1px no-repeat;
}

.others {
  top: 1px;
  width: 9px;
  height: 9px;
  border: 1.5px solid var(--foreground);
  background: var(--card);
  rotate: 45deg;
}

.track .others { translate: -50% }

button.answer:hover { background: var(--muted) }

.answer[aria-pressed="true"] {
  background: var(--picked-soft);
  box-shadow: inset 0 0 0 1px var(--picked);
}

.answer[aria-pressed="true"] .bar { background: var(--picked) }

/* It's ruled off like a total. */
.combined { margin-top: 0.3rem; border-top: 2px solid var(--foreground); border-radius: 0 }
.combined .label { font-weight: 700 }

/* Beside a mark, a long label would be squeezed to a word or two on each line. */
@media (width < 26rem) {
  .combined .label { flex-basis: 100% }
}

.legend {
  display: flex;
  flex-wrap: wrap;
  gap: 0.2rem 1.1rem;
  margin: 0;
  padding: 0;
  list-style: none;
}

.legend li { display: flex; gap: 0.35rem; align-items: center; margin: 0 }
.legend :is(.bar, .whisker) { width: 1.25rem; height: 8px }

@media (forced-colors: active) {
  .track, .legend span:empty { forced-color-adjust: none }
  .track { outline: 1px solid }

  /* The look leaves a pressed button's colors to the page, so all of them are set here. */
  button.answer[aria-pressed="true"] {
    --track: transparent;
    --picked: HighlightText;
    background: Highlight;
    box-shadow: none;
  }

  .answer[aria-pressed="true"] span { color: HighlightText }

  /* Its rim keeps it in sight where it crosses the bar. */
  .whisker {
    filter: drop-shadow(0 1px Canvas) drop-shadow(0 -1px Canvas) drop-shadow(-1px 0 Canvas);
  }
}

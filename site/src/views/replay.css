.replay { --crowd-size: 19rem; display: grid; grid-template-columns: minmax(0, 1fr); gap: 1.25rem }

header { display: flex; flex-wrap: wrap; gap: 0.75rem 2rem; align-items: center }
header > :first-child { flex: 3 1 28rem }
.narration { margin-top: 0.25rem; color: var(--muted-foreground) }

.controls { display: flex; flex: 1 1 16rem; gap: 1rem; align-items: center; min-width: 0 }
.controls input { flex: 1; min-width: 0 }
.controls button { width: 6.5rem }

.stage {
  display: grid;
  grid-template-columns: repeat(auto-fit, minmax(min(16rem, 100%), 1fr));
  gap: 1.5rem 2.5rem;
}

.balances { display: grid; gap: 1rem; align-content: start }

.balance {
  display: grid;
  grid-template-columns: 1fr auto;
  gap: 0.3rem;
  font-variant-numeric: tabular-nums;
}

.track {
  position: relative;
  grid-column: 1 / -1;
  height: 16px;
  border-radius: 3px;
  background: var(--track);
}

.bar {
  position: absolute;
  inset-block: 0;
  border-radius: 3px;
  background: var(--picked);
  transition: width 0.6s, background-color 0.6s;
}

.met .bar { background: var(--bar) }

.goal {
  position: absolute;
  inset-block: -3px;
  width: 2px;
  background: var(--foreground);
  translate: -50%;
}

@media (width < 50rem) {
  .replay { --crowd-size: 13rem }

  /* The narration's length changes at each step, and mustn't move the slider under a finger. */
  .narration { min-height: 3lh }
}

@media (forced-colors: active) {
  .track { forced-color-adjust: none; outline: 1px solid CanvasText }
  .goal { outline: 1px solid Canvas }
}

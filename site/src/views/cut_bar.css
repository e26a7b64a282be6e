.cut-bar {
  display: grid;
  grid-template-columns: 13rem minmax(0, 1fr) auto auto;
  gap: 0.25rem 0.75rem;
  align-items: center;
  padding-block: 0.5rem;
}

.headcount { font-variant-numeric: tabular-nums }
.headcount strong { margin-inline-end: 0.25rem; font-size: 1.1rem }

.chips {
  display: flex;
  gap: 0.4rem;
  align-items: center;
  min-height: 2.25rem;
  padding-inline: 3px;
  overflow-x: auto;
  outline: none;
  scrollbar-width: thin;
  white-space: nowrap;
}

.chips button { flex: none; max-width: none }
.picked { border-color: var(--picked); border-radius: 1rem; background: var(--picked-soft) }

select { width: auto }

@media (width < 50rem) {
  .cut-bar {
    grid-template-columns: minmax(0, 1fr) auto auto;
    column-gap: 0.4rem;
    padding-bottom: 0.25rem;
  }

  .headcount { line-height: 1.15; white-space: nowrap }
  .headcount strong { display: block; font-size: 1rem }
  .chips { grid-area: 2 / 1 / 3 / -1 }

  /* There's room for the percentage, and the rest of the label shows when the list opens. */
  select { width: 4.9rem; text-overflow: clip; word-spacing: 1rem }
}

/* The confidence moves down beside the chips, to leave room for the count. */
@media (width < 22.5rem) {
  .segmented { grid-column: 2 / -1 }
  .chips { grid-column-end: 3 }
  .cut-bar { grid-template-columns: minmax(0, 1fr) auto 4.9rem }
}

/* With larger text, the switch would otherwise cover the count. */
@media (width < 18rem) {
  .segmented button { padding-inline: 0.35rem; font-size: 0.8rem }
}

/* The browser then draws the arrow, and the room kept for the look's would clip "95%". */
@media (forced-colors: active) {
  select { padding-inline-end: 0 }
}

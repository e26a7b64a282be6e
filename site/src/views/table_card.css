header { display: grid; gap: 0.2rem }
.scope strong { color: var(--foreground) }

/* With padding, cells would show beside the pinned labels as they scroll past. */
.crosstab { margin-inline: 0; padding-inline: 0 }

.crosstab :global(th) { color: var(--foreground) }
.crosstab :global(thead th) { padding-block: 0.4rem; font-weight: 600; vertical-align: top }

.crosstab th[scope="row"] {
  width: 14rem;
  border-bottom: 1px solid var(--border);
  box-shadow: none;
}

/* Rows are whole pixels high, or the pinned labels' lines would miss those of their cells. */
.crosstab td { height: 3.25rem; font-variant-numeric: tabular-nums }

.crosstab .combined > * { border-top: 2px solid var(--foreground) }
.crosstab .combined th { padding-block: 0.25rem; font-weight: 700; white-space: normal }

.share { font-weight: 700 }
.margin, .count { color: var(--muted-foreground); font-size: 0.8rem }
.count { display: block }
.mark { font-size: 0.85rem; font-weight: 700; letter-spacing: 0.04em }

.untested { font-size: 0.72rem }
.untested, .untested span { display: block }
.untested span { font-weight: 400 }

.crosstab .shaded {
  background-image: repeating-linear-gradient(135deg, #8a847b24 0 1px, transparent 1px 6px);
}

.crosstab .base-line > * {
  height: 1.75rem;
  padding-block: 0;
  color: var(--muted-foreground);
  font-size: 0.8rem;
}

.crosstab .base-line.base > * { color: var(--foreground); font-weight: 600 }

/* Long labels wrap, so that a whole column fits beside the pinned answers. */
@media (width < 50rem) {
  .crosstab :global(th) { white-space: normal }
  .crosstab th[scope="row"] { width: 6.75rem; min-width: 6.75rem }
  .untested { white-space: nowrap }
}

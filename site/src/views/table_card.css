header { display: grid; gap: 0.2rem }
.scope strong { color: var(--foreground) }

/* With padding, cells would show beside the pinned labels as they scroll past. */
.crosstab { margin-inline: 0; padding-inline: 0 }

.crosstab :global(th) { color: var(--foreground) }
.crosstab :global(thead th) { font-weight: 600 }

.crosstab th[scope="row"] { width: 14rem; border-bottom: 1px solid var(--border) }

td { font-variant-numeric: tabular-nums }
.share { font-weight: 700 }
.margin, .count { color: var(--muted-foreground); font-size: 0.8rem }
.count { display: block }

.crosstab .base-line > * {
  height: auto;
  padding-block: 0.2rem;
  color: var(--muted-foreground);
  font-size: 0.8rem;
}

.crosstab .base-line.base > * { color: var(--foreground); font-weight: 600 }

.findings { display: grid; padding-bottom: 0.75rem; order: 1 }
h2, p, .sides { margin-bottom: 0.5rem }

.finding {
  display: flex;
  flex-wrap: wrap;
  gap: 0 0.5rem;
  align-items: center;
  justify-content: end;
  padding-block: 0.35rem;
  border-top: 1px solid var(--border);
  border-radius: 0;
  line-height: 1.25;
}

.finding > :first-child { flex: 1 }
.finding:hover .label { text-decoration: underline }
.note { display: block; font-size: 0.72rem }
.numbers { font-variant-numeric: tabular-nums; text-align: end; white-space: nowrap }

.targets { display: grid; gap: 1rem; align-content: start; max-width: none }

fieldset { display: grid; gap: 0.35rem; min-width: 0; margin: 0; padding: 0; border: 0 }
legend { margin-bottom: 0.35rem }

/* Five to a line, unless that leaves no room for their names. */
.entries {
  display: grid;
  grid-template-columns: repeat(auto-fill, minmax(max(3.25rem, 20% - 0.5rem), 1fr));
  gap: 0.5rem;
}

.entries input { width: 100%; min-width: 0 }
.entries input:invalid { border-color: var(--destructive) }
.problem { color: var(--destructive) }

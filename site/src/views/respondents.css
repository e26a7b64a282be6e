dl { display: grid; grid-template-columns: 1fr; gap: 0.75rem; margin-top: 1rem }
dt { margin: 0; font-weight: 400 }
dd { margin: 0; font-weight: 600 }
dd.blank { color: var(--muted-foreground); font-style: italic; font-weight: 400 }

.figures-dialog { width: min(58rem, 100vw - 1.5rem); max-width: none }
.heading { display: grid; grid-template-columns: 1fr auto; gap: 1rem; align-items: start }

.combined { font-weight: 700 }
.combined > :global(:first-child) { white-space: normal }

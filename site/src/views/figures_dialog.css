.figures-dialog { width: min(58rem, 100vw - 1.5rem); max-width: none }

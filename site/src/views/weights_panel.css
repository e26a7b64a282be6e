.weights { display: grid; grid-template-columns: minmax(0, 1fr); gap: 1rem; align-content: start }

dl { display: flex; flex-wrap: wrap; gap: 0.5rem 2.5rem; margin: 0 }
dt { margin: 0; font-weight: 400 }
dd { margin: 0; font: 700 1.5rem/1.2 var(--font-heading) }

.cell {
  display: flex;
  gap: 0.5rem;
  align-items: baseline;
  justify-content: space-between;
  padding: 0.2rem 0.5rem;
  border-radius: 5px;
}

.cell span { font-size: 0.72rem }

@media (width < 40rem) {
  .weights :global(:is(td, th)) { min-width: 0; padding-inline: 2px }
  .cell { flex-direction: column; gap: 0; align-items: end; padding-inline: 0.2rem }
  .cell span { font-size: 0.64rem }
}

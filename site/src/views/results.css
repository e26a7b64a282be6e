.cards {
  display: grid;
  grid-template-columns: repeat(auto-fill, minmax(min(24rem, 100%), 1fr));
  gap: 1rem;
}

.questions { display: grid; gap: 0.75rem }

.results, aside { display: grid; gap: 1rem; align-items: start }
aside { grid-template-columns: repeat(auto-fit, minmax(min(19rem, 100%), 1fr)) }

@media screen and (width >= 56rem) {
  .results { grid-template-columns: 21rem minmax(0, 1fr) }

  aside {
    position: sticky;
    top: 4.25rem;
    max-height: calc(100dvh - 5rem);
    overflow-y: auto;
    scrollbar-width: thin;
  }
}

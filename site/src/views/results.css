.cards {
  display: grid;
  grid-template-columns: repeat(auto-fill, minmax(min(21rem, 100%), 1fr));
  gap: 1rem;
}

.questions { display: grid; gap: 0.75rem }

.results { display: grid; gap: 1rem; align-items: start }

/* On a narrow screen the findings go after the cards, so that there's an answer to tap at once. */
aside { display: contents }

@media screen and (width >= 56rem) {
  .results { grid-template-columns: 21rem minmax(0, 1fr) }

  aside {
    position: sticky;
    top: 4.25rem;
    display: grid;
    gap: 1rem;
    max-height: calc(100dvh - 5rem);
    overflow-y: auto;
    scrollbar-width: thin;
  }
}

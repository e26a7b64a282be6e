.group { --crowd-size: clamp(11rem, 30vh, 17rem); display: grid; gap: 0.75rem }

dl {
  display: grid;
  grid-template-columns: repeat(3, 1fr);
  margin: 0;
  padding-top: 0.6rem;
  border-top: 1px solid var(--border);
}

dl div { display: flex; flex-direction: column-reverse; text-align: center }
dt { margin: 0; font-weight: 400 }
dd { margin: 0; font: 700 1.4rem/1.2 var(--font-heading) }

@media (width < 56rem) {
  .group {
    --crowd-size: 9rem;
    grid-template-columns: minmax(0, 1fr) auto;
    gap: 0.25rem;
    padding: 0.75rem;
  }

  dl { grid-template-columns: 1fr; align-content: space-around; padding: 0; border: 0 }
}

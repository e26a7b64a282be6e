.frame { max-width: 100rem; margin-inline: auto; padding-inline: clamp(0.75rem, 2.5vw, 2rem) }

.masthead {
  padding-block: 1.5rem 0;
  background: radial-gradient(40rem 14rem at 88% 0, #f0b13c38, transparent), #10343a;
  color: #f8f3e8;
}

.masthead .eyebrow { color: #f5c569 }

.masthead h1 {
  margin-block: 0.2rem 0.35rem;
  font-size: clamp(1.7rem, 4vw, 2.4rem);
  line-height: 1.1;
}

.lede { color: #cfe0df; font-size: 0.95rem }
.lede strong { color: #fff }

.masthead :global([role="tablist"]) { margin-top: 0.75rem; border: 0; box-shadow: none }

/* All five tabs fit across a phone. */
@media (width < 24rem) {
  .masthead :global([role="tablist"]) { gap: 0.3rem; justify-content: space-between }
  .masthead :global([role="tab"]) { font-size: 0.8rem }
}

/* The masthead is dark in both themes, so its tabs get colors of their own. */
.masthead {
  --foreground: #fff;
  --muted-foreground: #b5cccb;
  --primary: #f5c569;
  --primary-text: #f5c569;
  --ring: #f5c569;
}

.pinned {
  position: sticky;
  top: 0;
  z-index: 5;
  border-bottom: 1px solid var(--border);
  background: var(--card);
}

/* The bar's own controls are in the room that's kept for it, and need no scrolling into view. */
.pinned :global(*) { scroll-margin-top: calc(-1 * var(--pinned-room)) }

main { padding: 1rem 0 3rem }
main .frame { padding-block: 0 }

.history { container-type: inline-size; margin: 0; padding: 0; list-style: none }
.history > li {
  display: grid;
  grid-template-columns: 2rem 6.5rem minmax(0, 1fr) 9rem;
  gap: 0.25rem 1rem;
  padding-block: 0.8rem;
  border-top: 1px solid var(--border);
  break-inside: avoid;
}
p { margin: 0 }
small { display: block; color: var(--muted-foreground) }
.entry-number { font-family: var(--font-figures); text-align: end; align-self: start }
.corrected { text-decoration: line-through; margin-inline-end: 0.5rem }
.what { display: grid; gap: 0.15rem; align-content: start }
.effect { display: flex; gap: 0.35rem; font-size: 0.86rem; color: var(--muted-foreground) }
.effect :global(svg) { flex: none; width: 0.9rem; height: 1.2rem }
.set-lines {
  display: grid;
  grid-template-columns: repeat(auto-fill, minmax(8rem, 1fr));
  gap: 0.15rem 0.75rem;
  margin: 0.2rem 0;
  padding: 0;
  list-style: none;
  font-size: 0.86rem;
}
.set-lines > li { margin: 0 }
.set-lines > .is-described { grid-column: 1 / -1 }

@container (width < 40rem) {
  .history > li { grid-template-columns: 1.5rem auto minmax(0, 1fr); gap: 0.25rem 0.75rem }
  .what { grid-area: 1 / 2 / 2 / 4 }
  .when { grid-area: 2 / 2 }
  .who { grid-area: 2 / 3; text-align: end }
  .when, .who { font-size: 0.86rem }
}

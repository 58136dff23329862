ol { display: grid; gap: 0.35rem; margin: 0; padding: 0; list-style: none }
li {
  display: grid;
  grid-template-columns: 1.6rem 7.5rem 4.2rem minmax(0, 1fr) minmax(0, 1fr) auto;
  grid-template-areas: "number sheet label title description remove";
  align-items: start;
  gap: 0.3rem;
  margin: 0;
}
li > :is(input, textarea) { width: 100%; min-width: 0 }
li > :global(.field-error) { grid-column: 2 / -1 }
li > button { grid-area: remove }
.row-number { grid-area: number; padding-block-start: 0.45rem; font-size: 0.86rem; color: var(--muted-foreground) }
.sheet { grid-area: sheet }
.label { grid-area: label }
.title { grid-area: title }
.set-form .description { grid-area: description; min-height: 0 }

@media (width < 40rem) {
  ol { gap: 0.9rem }
  li {
    grid-template-columns: 1.6rem minmax(0, 1fr) 4.2rem auto;
    grid-template-areas:
      "number sheet label remove"
      "number title title title"
      "number description description description";
  }
}

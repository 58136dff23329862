.other-permits { display: grid; grid-template-columns: minmax(0, 1fr); gap: 0.4rem }
h2 { margin: 0; font-size: 1rem }
ul { display: grid; grid-template-columns: auto minmax(0, 3fr) minmax(0, 2fr) auto; margin: 0; padding: 0; list-style: none }
li {
  grid-column: 1 / -1;
  display: grid;
  grid-template-columns: subgrid;
  align-items: center;
  gap: 0.1rem 1rem;
  margin: 0;
  padding-block: 0.35rem;
  border-block-start: 1px solid var(--border);
  overflow-wrap: anywhere;
}
li:last-child { border-block-end: 1px solid var(--border) }
a, button { justify-self: start }
.issued { white-space: nowrap }

@media (width < 40rem) {
  ul { grid-template-columns: minmax(0, 1fr) auto }
  li > :global(.status) { grid-area: 1 / 2; justify-self: end }
  .work, small { grid-column: 1 / -1 }
}

h2 { margin-block-end: 0; font-family: var(--font-sans); color: var(--muted-foreground) }
ul {
  display: grid;
  grid-template-columns: repeat(auto-fill, minmax(15rem, 1fr));
  gap: 0.75rem;
  margin-block: 0.5rem 2rem;
  padding: 0;
  list-style: none;
}
li { display: grid; margin: 0 }
a {
  display: grid;
  align-content: start;
  padding: 0.7rem 1rem;
  border: 1px solid var(--border);
  border-inline-start: 4px solid var(--past-edge);
  background: var(--card);
  color: inherit;
  text-decoration: none;
  overflow-wrap: anywhere;
}
a:hover { background: var(--muted) }

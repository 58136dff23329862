.title-block {
  display: grid;
  grid-template-columns: minmax(0, 1fr) auto;
  align-items: center;
  border: 2px solid var(--foreground);
  background: var(--card);
  overflow-wrap: anywhere;
}
hgroup { display: grid; gap: 0.15rem; padding: 0.9rem 1.1rem }
h1 { margin: 0; font-size: clamp(1.4rem, 3vw, 1.9rem) }
p { margin: 0 }
.eyebrow { color: var(--muted-foreground) }
.permit-number { font-size: 0.9rem; color: var(--foreground) }
.work { color: var(--foreground) }
.seal {
  margin-inline: 0.5rem 1.25rem;
  padding: 0.25rem 0.9rem;
  border: 4px double currentColor;
  color: var(--primary-text);
  font-weight: 700;
  letter-spacing: 0.14em;
  text-transform: uppercase;
  rotate: -3deg;
}
.seal.is-closed { color: var(--muted-foreground) }
dl { grid-column: 1 / -1; display: flex; flex-wrap: wrap; gap: 0; margin: 0; overflow: hidden }
dl > div { flex: 1 1 9rem; margin-inline-start: -1px; padding: 0.5rem 1.1rem; border: solid var(--foreground); border-width: 1px 0 0 1px }
dd { margin: 0 }
.bottom-row { grid-column: 1 / -1; padding: 0.6rem 1.1rem; border-top: 1px solid var(--foreground) }

.timeline {
  display: grid;
  grid-template-columns: auto minmax(0, 1fr);
  align-items: center;
  column-gap: 1rem;
  print-color-adjust: exact;
  break-inside: avoid;
}
.lane { position: relative; height: 2.7rem; border-bottom: 1px solid var(--border) }
.lane > * { position: absolute }

.bar {
  top: 0.3rem;
  height: 1.35rem;
  min-width: 3px;
  overflow: hidden;
  border-inline-start: 2px solid var(--primary-text);
  background: color-mix(in srgb, var(--primary-text) 20%, var(--background));
  color: var(--foreground);
  font: 600 0.76rem / 1.35rem var(--font-figures);
  text-decoration: none;
  text-indent: 0.35rem;
  white-space: nowrap;
}
.bar.is-current { background: var(--primary); color: var(--primary-foreground) }

/* A failure has a shape of its own, for those who can't tell the colors apart. */
.visit { z-index: 1; top: 1.8rem; width: 0.7rem; height: 0.7rem; border-radius: 50%; background: light-dark(#18794e, #4cc38a); translate: -50% }
.visit.is-failed { border-radius: 0; background: var(--destructive); rotate: 45deg }
.visit::after { content: ""; position: absolute; inset: -0.4rem }
a:hover { outline: 2px solid var(--foreground) }

/* What hadn't happened yet, on the date that's shown. */
.unknown { inset-block: 0; right: 0; background: repeating-linear-gradient(135deg, var(--past) 0 5px, transparent 5px 10px) }

.ticks { grid-column: 2; position: relative; height: 1.6rem; font-size: 0.78rem; color: var(--muted-foreground) }
.ticks span { position: absolute; padding: 0.3rem 0 0 0.3rem; border-inline-start: 1px solid var(--muted-foreground); white-space: nowrap }

.legend { display: flex; flex-wrap: wrap; gap: 0.25rem 1rem; margin: 0; padding: 0; list-style: none; font-size: 0.82rem; color: var(--muted-foreground); print-color-adjust: exact }
.legend li { display: flex; align-items: center; gap: 0.4rem; margin: 0 }
.key.bar { width: 1.2rem; height: 0.7rem }
.key.visit { translate: none }
.key::after { display: none }

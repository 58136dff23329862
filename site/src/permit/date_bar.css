.date-bar {
  display: flex;
  flex-wrap: wrap;
  align-items: center;
  gap: 0.5rem 0.6rem;
  padding: 0.45rem 0.75rem;
  border: 1px solid var(--border);
  border-radius: var(--radius);
  background: var(--muted);
}

/* The past mustn't be taken for the present, so its notice stays in view. */
.is-past { position: sticky; top: 4rem; z-index: 2; border-color: var(--past-edge); background: var(--past) }
.is-past .viewpoint { font-weight: 600 }

.viewpoint { flex: 1 1 14rem; max-width: none; margin: 0 }
.controls { display: flex; align-items: center; gap: 0.35rem }
label { font-size: 0.9em; color: var(--muted-foreground) }
input { width: 9.5rem; min-height: 0; height: 2rem; padding-block: 0 }
@media (width < 48rem) { .is-past { position: static } }

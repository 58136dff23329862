.privacy { display: flex; align-items: center; gap: 0.5rem; margin: 0 }
form button { justify-self: start }
.notes { max-width: 46rem; margin: 0; padding: 0; list-style: none }
li { display: flex; gap: 0.75rem; padding-block: 0.75rem; border-top: 1px solid var(--border) }

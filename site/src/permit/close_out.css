.close-out { display: flex; flex-wrap: wrap; align-items: center; gap: 0.5rem }
.readiness { flex: 1 1 20rem; display: flex; gap: 0.5rem; max-width: none; margin: 0 }
.readiness :global(svg) { flex: none; margin-top: 0.15rem }

.conditions { display: grid; gap: 0.625rem; justify-items: start }
ul { display: grid; gap: 0.375rem; margin: 0; padding: 0; list-style: none }
li { display: flex; align-items: center; gap: 0.625rem }
li :global(svg) { flex: none; color: var(--primary-text) }

.logged-call > .stack { --gap: 0.25rem }
.row { max-width: none }
details { padding: 0; border: 0 }
details h3 { margin-block: 0.75rem 0.375rem }
summary { width: fit-content; padding-block: 0.25rem; font-size: 0.8125rem; font-weight: 400; color: var(--muted-foreground) }

.evidence { display: grid; grid-template-columns: repeat(auto-fill, minmax(min(13rem, 45%), 1fr)); gap: 0.5rem; margin: 0; padding: 0; list-style: none }
.evidence li { display: grid; align-content: start; gap: 0.125rem; margin: 0; padding: 0.625rem 0.75rem; border-radius: var(--radius); background: var(--tint) }
.evidence small { color: var(--muted-foreground) }
.evidence strong { display: flex; align-items: center; gap: 0.375rem; color: var(--tone) }

header { display: flex; flex-wrap: wrap; align-items: center; gap: 0.75rem 2rem; margin: 0 }
.reasons { display: grid; gap: 1rem; margin: 0; padding: 0; list-style: none }
.reason { --gap: 0.625rem; margin: 0; padding-top: 1rem; border-top: 1px solid var(--border) }
.reason p { margin: 0 }
.attempts { display: grid; gap: 0.5rem; margin: 0; padding: 1rem 0 0; border-top: 1px solid var(--border); list-style: none }
.attempt { display: grid; grid-template-columns: auto minmax(0, 1fr); gap: 0.5rem; margin: 0; font-size: 0.8125rem; color: var(--warning); overflow-wrap: anywhere }
.request { margin: 0; font: italic 1.125rem var(--font-heading); color: var(--foreground) }
.pet-heading { flex: 1 1 14rem }
.contact { display: grid; margin: 0; overflow-wrap: anywhere }
.contact :global(.phone) { font-size: 1.25rem; font-weight: 600 }
.actions { padding-top: 1rem; border-top: 1px solid var(--border) }
.holder { flex: 1 1 16rem; padding-block: 0.5rem; overflow-wrap: anywhere }

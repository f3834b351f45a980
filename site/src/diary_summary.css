.stats { grid-template-columns: repeat(3, minmax(0, 1fr)) }
.glance { display: flex; flex-wrap: wrap; gap: 0.5rem 0.625rem }
.glance-day { display: grid; grid-template-rows: 1.25rem 1.75rem 1.75rem; align-items: center; gap: 0.1875rem }
.glance-day small { color: var(--muted-foreground) }
.strip { display: flex; gap: 0.1875rem }

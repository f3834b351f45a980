form { max-width: 40rem; gap: 0.75rem }

.choice { display: flex; align-items: center; justify-content: space-between; gap: 1rem; padding: 0.875rem 1rem }
.choice.chosen { border-color: var(--primary); background: var(--selected) }
.choice label { font-size: 1rem; font-weight: 600 }
.choice small { display: block; margin-top: 0.25rem }

.length { display: grid; flex: 0 0 7.5rem; grid-template-columns: 3.25rem auto; align-items: center; gap: 0.25rem 0.5rem }
.length input { width: 100%; text-align: center; font-weight: 600 }
.length :global(.field-error) { grid-area: 2 / 1 / 3 / 3 }

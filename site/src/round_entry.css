.round-entry { display: grid; grid-template-columns: minmax(0, 1fr) 32rem auto; gap: 0.25rem 0.75rem }
.round-entry > .note { grid-column: 1 / -1; margin-inline-start: 3.875rem }

.outcomes { display: grid; grid-template-columns: repeat(4, minmax(0, 1fr)); gap: 0.375rem }
.outcomes button { height: 2.75rem; padding-inline: 0.25rem }
.outcomes button[aria-pressed=true] { background: var(--tone); color: var(--background); font-weight: 700 }

@media (max-width: 56rem) {
  .round-entry { grid-template-columns: minmax(0, 1fr) auto; gap: 0.5rem }
  .round-entry > .note { margin: 0 }
  .add-note { grid-area: 1 / 2 }
  .outcomes { grid-column: 1 / -1 }
  .outcomes button { flex-direction: column; gap: 0.125rem; height: 3.5rem; font-size: 0.75rem }
}

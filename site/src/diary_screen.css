.pages { --gap: 1.75rem }
.day h2 { padding-bottom: 0.5rem; border-bottom: 1px solid var(--border) }
.day ul { display: grid; gap: 0.5rem; margin: 0.75rem 0 0; padding: 0; list-style: none }
.day li { display: grid; grid-template-columns: 6.75rem auto minmax(0, 1fr) auto; gap: 0.625rem; margin: 0; line-height: 1.75rem }
.day .note { font: italic 1rem/1.4 var(--font-heading) }
.due + .with-aside { margin-top: 1.5rem }

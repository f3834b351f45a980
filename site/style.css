@import "stet/look";

@palette { color: #2f6b4f; gray: warm }

:root { --radius: 0.75rem; --font-heading: "Iowan Old Style", Charter, Georgia, serif }

.shell > main.flow { max-width: 66rem }
.shell > main.flow > form.card { max-width: 32rem }
.alert { max-width: none }
.card .alert { margin: 0 }

.sign-in { width: 100%; max-width: 24rem; margin-inline: auto }
.signed-out { visibility: hidden }
.sign-in-again { width: 26rem; border: 0; background: none; box-shadow: none }
.sign-in-again[open] { display: grid; gap: 1rem }
.sign-in-again > .row { order: -1 }
.sign-in-again::backdrop { background: var(--background) }
fieldset[name=code] { display: contents }

.pet-heading { display: flex; align-items: center; gap: 0.875rem; min-width: 0; overflow-wrap: anywhere }
.flow > header > .pet-heading { flex: 1 1 16rem }
.field-pair { display: grid; gap: 1rem; grid-template-columns: repeat(auto-fit, minmax(9rem, 1fr)) }
.pet-heading :is(h1, h2, h3) a { color: inherit; text-decoration: none }
.pet-heading :is(h1, h2, h3) a:hover { text-decoration: underline }
.note { white-space: pre-line; overflow-wrap: anywhere }
.eyebrow { font: 600 0.75rem var(--font-sans); letter-spacing: 0.06em; text-transform: uppercase; color: var(--muted-foreground) }

/* The aside goes underneath on a narrow screen. */
.with-aside { display: grid; gap: 2rem; grid-template-columns: minmax(0, 1fr); align-items: start }
@media (min-width: 56rem) { .with-aside { grid-template-columns: minmax(0, 1fr) 20rem } }

/* An entry's colors are `--tone` for its text, and `--tint` behind that. */
.tone-good { --tone: var(--success); --tint: var(--success-soft) }
.tone-fair { --tone: var(--warning); --tint: var(--warning-soft) }
.tone-bad { --tone: var(--destructive); --tint: var(--destructive-soft) }

.due-count {
  margin-inline-start: 0.375rem;
  padding: 0.0625rem 0.4rem;
  border-radius: 1rem;
  background: var(--destructive-fill);
  color: var(--destructive-foreground);
  font-size: 0.75rem;
  font-weight: 700;
}

.call-due { flex: none; text-decoration: none }

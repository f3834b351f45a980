.welcome {
  display: grid;
  grid-template-columns: repeat(auto-fit, minmax(min(20rem, 100%), 1fr));
  align-content: center;
  align-items: center;
  gap: 2rem 4rem;
  max-width: 60rem;
  min-height: 100dvh;
  margin-inline: auto;
  padding: 1.5rem;
}

.mark :global(svg) { width: 3rem; height: 3rem; color: var(--primary-text) }
h1 { font-size: clamp(2rem, 5vw, 3rem) }
p { font-size: 1rem }
ul { display: grid; justify-items: start; gap: 0.5rem; margin: 0; padding: 0; list-style: none }
li { display: flex; align-items: center; gap: 0.625rem; margin: 0; padding: 0.5rem 1rem; border-radius: 2rem; background: var(--selected); font-size: 1.0625rem }

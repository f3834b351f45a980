.portrait {
  display: grid;
  flex: none;
  place-items: center;
  width: 3rem;
  height: 3rem;
  border-radius: 50%;
  background: hsl(var(--hue) 55% 55% / 22%);
  color: var(--foreground);
}

.portrait :global(svg) { width: 55%; height: 55% }

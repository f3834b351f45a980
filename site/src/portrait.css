.portrait {
  display: grid;
  flex: none;
  place-items: center;
  width: 3rem;
  height: 3rem;
  border-radius: 50%;
  background: light-dark(oklch(0.93 0.05 var(--hue)), oklch(0.34 0.05 var(--hue)));
  color: light-dark(oklch(0.42 0.09 var(--hue)), oklch(0.88 0.07 var(--hue)));
}

.portrait :global(svg) { width: 55%; height: 55% }

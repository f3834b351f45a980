/* They come after the screen, so that a new one moves no button. `bottom` clears a phone's nav. */
.unsaved-taps {
  --gap: 0.25rem;
  position: sticky;
  bottom: 3.5rem;
  max-height: 35dvh;
  overflow-y: auto;
  padding-block: 0.25rem;
  background: var(--background);
}

.unsaved-tap { align-items: center }
.unsaved-tap > p { flex: 1; min-width: 0; max-width: none; margin: 0; overflow-wrap: anywhere }

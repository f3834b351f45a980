.tile { display: grid; place-items: center; width: 1.75rem; height: 1.75rem; border-radius: 0.5rem; background: var(--tint); color: var(--tone) }
.tone-missing { border: 1px dashed var(--input); opacity: 0.6 }

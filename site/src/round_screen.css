header { flex-wrap: nowrap }
header > hgroup { flex: 1; min-width: 0 }
header > .row { flex: none }

/* All five tabs have to fit across a phone. */
@media (max-width: 40rem) {
  .slots { gap: 0 }
  .slots :global([role=tab]) {
    flex: 1;
    flex-direction: column;
    justify-content: end;
    gap: 0.25rem;
    height: auto;
    padding: 0.5rem 0.125rem;
    font-size: 0.8125rem;
    line-height: 1.15;
    white-space: normal;
  }
}

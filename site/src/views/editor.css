hgroup p { font-size: 0.8125rem }
.actions { --gap: 0.125rem }
.readout { min-height: 2.25rem; margin: 0; padding: 0.5rem 0.75rem; border-radius: 6px; background: var(--paper); font-size: 0.8125rem }

.dab { width: 1rem; height: 1rem; border: 1px solid var(--painted); border-radius: 3px; background: var(--off) }
.dab-small { background: linear-gradient(var(--off) 50%, var(--painted) 0) }
.dab-full { background: var(--painted) }

/* It stays beside a long list of systems. */
@media (min-width: 60rem) and (min-height: 42rem) {
  .editor { position: sticky; top: 1rem }
}

.curve { display: flex; gap: 0.125rem; overflow-x: auto }

button {
  display: flex;
  flex: 1 0 0;
  min-width: max-content;
  flex-direction: column;
  justify-content: end;
  align-items: center;
  gap: 0.2rem;
  padding: 0.3rem 0.25rem;
  border-radius: 6px;
  font-variant-numeric: tabular-nums;
}

button:hover { background: var(--paper) }
button[aria-pressed=true] { box-shadow: inset 0 0 0 1.5px var(--foreground) }
small { font-size: 0.75rem; color: var(--muted-foreground) }

.column {
  width: min(80%, 3.5rem);
  border-radius: 3px 3px 0 0;
  background: color-mix(in srgb, var(--foreground) 20%, var(--card));
}

.best .column { background: var(--painted) }
.best small, .best b { font-weight: 700; color: var(--primary-text) }
.verdict { margin: 0; font-size: 0.8125rem }

.board { gap: 0.375rem }
.board > div { margin-inline: -0.625rem }

.days {
  display: grid;
  grid-template-columns: repeat(7, 1fr);
  padding: 0 0.625rem 0.125rem;
  text-align: center;
  font-size: 0.75rem;
  color: var(--muted-foreground);
}

.system {
  display: grid;
  grid-template-columns: minmax(0, 1fr) auto;
  gap: 0.2rem 0.75rem;
  align-items: baseline;
  width: 100%;
  padding: 0.35rem 0.625rem 0.5rem;
  border-radius: 8px;
  text-align: start;
}

.system:hover { background: color-mix(in srgb, var(--painted) 6%, transparent) }

.system[aria-current=true] {
  background: color-mix(in srgb, var(--painted) 8%, transparent);
  box-shadow: inset 0 0 0 1.5px var(--painted);
}

.title { overflow: hidden; text-overflow: ellipsis; white-space: nowrap }
.title b { font-weight: 600; margin-inline-end: 0.2rem }

.title small, .figures {
  font-size: 0.75rem;
  color: var(--muted-foreground);
  font-variant-numeric: tabular-nums;
}

.week {
  position: relative;
  grid-column: 1 / -1;
  height: 1.125rem;
  border-radius: 3px;
  overflow: hidden;
}

/* The lines between days. */
.week::after {
  content: "";
  position: absolute;
  inset: 0;
  background: linear-gradient(to left, var(--card) 1px, transparent 0) 0 0 / calc(100% / 7) 100%;
}

.marker {
  position: absolute;
  inset-block: 0;
  width: calc(100% / 168);
  background: var(--foreground);
  opacity: 0.7;
}

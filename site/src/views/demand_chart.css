.demand {
  display: grid;
  gap: 0.375rem;
  margin: 0.5rem 0 0;
  padding-inline-start: 2rem;
  font-size: 0.75rem;
  color: var(--muted-foreground);
}

.plot {
  position: relative;
  height: 12rem;
  background: linear-gradient(to right, var(--border) 1px, transparent 0) 0 0 / calc(100% / 7) 100%;
}

svg { position: absolute; inset: 0; width: 100%; height: 100%; shape-rendering: crispEdges }
path { fill: var(--color) }
path.faded { fill: color-mix(in srgb, var(--color) 18%, var(--card)) }
.legend [aria-pressed=true] { color: var(--foreground); text-decoration: underline }

.tick { position: absolute; inset-inline: 0; border-top: 1px solid var(--border) }
.tick span { position: absolute; right: calc(100% + 0.5rem); translate: 0 -50% }

.reserved {
  position: absolute;
  inset: auto 0 0;
  border-top: 2px solid var(--foreground);
  background: repeating-linear-gradient(135deg, color-mix(in srgb, var(--foreground) 18%, transparent) 0 1px, transparent 0 6px);
  pointer-events: none;
  transition: height 150ms;
}

.reserved span {
  position: absolute;
  right: 0;
  bottom: 100%;
  padding: 0.1rem 0.5rem;
  border-radius: 4px 4px 0 0;
  background: var(--foreground);
  color: var(--card);
  font-weight: 600;
}

.days { display: grid; grid-template-columns: repeat(7, 1fr); text-align: center }

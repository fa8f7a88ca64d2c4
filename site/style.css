@import "stet/look";

@palette { color: #0f6e6a; gray: warm }

:root {
  --font-heading: "Iowan Old Style", Charter, Georgia, "Liberation Serif", serif;
  --radius: 8px;

  /* Tables and fields sit on panels, so they take that color. */
  --background: var(--card);

  /* Why a system is on. */
  --painted: light-dark(#14807a, #3bb5ac);
  --supporting: light-dark(#a596ea, #7d6bd6);
  --starting: light-dark(#f0a020, #f5b84d);
  --off: light-dark(#efece6, #2a2825);
  --paper: light-dark(#f8f6f1, #141312);
}

html, body { background: var(--paper) }
h1, h2 { font-family: var(--font-heading); letter-spacing: -0.01em }
h2 { font-size: 1.35rem }

/* These hold names, which can be any length, with no space to break at. */
p, td.wrap, .legend, .users, .toast { overflow-wrap: anywhere }

.panel {
  display: grid;
  grid-template-columns: minmax(0, 1fr);
  align-content: start;
  gap: 0.875rem;
  padding: 1.125rem 1.25rem;
  border: 1px solid var(--border);
  border-radius: 12px;
  background: var(--card);
}

.panel > header { display: flex; flex-wrap: wrap; gap: 0.5rem 1rem; align-items: start }
.panel > header > :first-child { flex: 1 1 10rem; min-width: 0; overflow-wrap: anywhere }

.legend {
  display: flex;
  flex-wrap: wrap;
  gap: 0.25rem 1rem;
  margin: 0;
  padding: 0;
  list-style: none;
  font-size: 0.8125rem;
  color: var(--muted-foreground);
}

.legend li { margin: 0 }

.swatch {
  display: inline-block;
  width: 0.7em;
  height: 0.7em;
  margin-inline-end: 0.45em;
  border-radius: 2px;
  background: var(--color);
}

/* A picture of a level. */
.dab {
  width: 1rem;
  height: 1rem;
  border: 1px solid var(--painted);
  border-radius: 3px;
  background: var(--off);
}

.dab-small { background: linear-gradient(var(--off) 50%, var(--painted) 0) }
.dab-full, .dab-both { background: var(--painted) }

.painted { --color: var(--painted) }
.supporting { --color: var(--supporting) }
.starting { --color: var(--starting) }

/* The systems or teams in a chart. */
.series-0 { --color: #3f8fc9 }
.series-1 { --color: #ee9a4d }
.series-2 { --color: #5bb98c }
.series-3 { --color: #d8698a }
.series-4 { --color: #8e7fd6 }
.series-5 { --color: #d9c044 }
.series-6 { --color: #55c1cf }
.series-7 { --color: #a58263 }

@media (max-width: 40rem) {
  .panel { padding: 0.875rem 0.75rem }
}

@media print {
  html, body { background: none; print-color-adjust: exact }
  .panel { display: block; padding: 1.25rem 0 0; border: 0 }
  hgroup { margin-bottom: 0.5rem; break-inside: avoid; break-after: avoid }
}

.summary { display: grid; gap: 0.75rem }

dl {
  display: flex;
  flex-wrap: wrap;
  justify-content: space-between;
  gap: 0.75rem 1.5rem;
  margin: 0;
}

/* The notes wrap first, and figures that still don't fit go on another line. */
dl > div { display: block; flex: 1 1 min-content; max-width: max-content }
dt, .note { margin: 0; font-size: 0.8125rem; font-weight: 400; color: var(--muted-foreground) }

.amount {
  margin: 0;
  font: 400 1.75rem / 2.5rem var(--font-heading);
  font-variant-numeric: lining-nums tabular-nums;
  white-space: nowrap;
}

/* It mustn't widen its column, which would squeeze the other figures on paper. */
.caution { contain: inline-size; margin: 0; font-size: 0.8125rem; font-weight: 600 }

@media screen and (min-width: 60rem) {
  .caution { white-space: nowrap }
}

.paid { --color: var(--foreground) }
.paid .amount { font-size: 2.25rem; font-weight: 700 }
.reserving { --color: light-dark(#3f9d5a, #5fc47c) }
.scheduling { --color: light-dark(#b5dcb0, #34603c) }
.whole { text-align: end }
.whole .swatch { display: none }
.whole .amount { color: var(--muted-foreground) }

.bar {
  display: flex;
  height: 0.625rem;
  border-radius: 5px;
  overflow: hidden;
  background: var(--off);
}

.bar span { background: var(--color); transition: flex-grow 150ms }

@media screen and (max-width: 46rem) {
  dl > div { flex-basis: 40%; max-width: none }
  .whole { text-align: start }
  .amount, .paid .amount { font-size: 1.4rem; line-height: 1.3 }
  .note { display: none }
}

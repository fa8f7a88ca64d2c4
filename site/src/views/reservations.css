.reservations {
  display: grid;
  grid-template-columns: 15rem minmax(0, 1fr);
  align-items: start;
  gap: 1rem;
}

.sizes { display: grid; gap: 0.5rem; margin: 0; border: 0; box-shadow: none; overflow: visible }

.sizes :global([role=tab]) {
  display: block;
  height: auto;
  margin: 0;
  padding: 0.875rem 1rem;
  border: 1px solid var(--border);
  border-radius: 12px;
  background: var(--card);
  color: var(--foreground);
  box-shadow: none;
}

.sizes :global([role=tab][aria-selected=true]) {
  border-color: var(--painted);
  box-shadow: inset 0 0 0 1px var(--painted);
}

.size {
  display: flex;
  flex-wrap: wrap;
  justify-content: space-between;
  gap: 0.25rem;
  text-align: start;
}

.size small { width: 100%; font-weight: 400; color: var(--muted-foreground); white-space: normal }
.size-panel { margin: 0; padding: 0 }

h3 { margin: 0; font-size: 0.875rem }
.pool > header > hgroup { flex-basis: 18rem }
.advice { max-width: 36rem }
.spare { margin: 0; font-size: 0.875rem }

.prices {
  display: grid;
  grid-template-columns: repeat(2, minmax(0, 9.5rem)) minmax(0, 6rem);
  gap: 0.25rem 0.75rem;
}

.prices > small { grid-column: 1 / -1 }
.prices label { font-size: 0.8125rem }
.rate .badge { margin-top: 0.375rem }

@media (max-width: 52rem) {
  .reservations { grid-template-columns: minmax(0, 1fr) }
  .sizes { grid-template-columns: repeat(2, minmax(0, 1fr)) }
}

@media (max-width: 32rem) {
  .prices { grid-template-columns: repeat(2, minmax(0, 9.5rem)) }
}

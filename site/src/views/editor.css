.editor > header { row-gap: 0.125rem }
header p { width: 100%; margin: 0; font-size: 0.8125rem }
.actions { --gap: 0.125rem }

.readout {
  min-height: 2.25rem;
  margin: 0;
  padding: 0.5rem 0.75rem;
  border-radius: 6px;
  background: var(--paper);
  font-size: 0.8125rem;
}

.charges {
  display: grid;
  grid-template-columns: repeat(auto-fit, minmax(7.5rem, 1fr));
  gap: 0.5rem 1rem;
  margin: 0;
}

.charges > div { display: block }
.charges dt { font-size: 0.75rem; font-weight: 400; color: var(--muted-foreground) }
.charges dd { margin: 0; font-weight: 600; font-variant-numeric: tabular-nums }

/* It stays beside a long list of systems. If it outgrew the window at the end of that list, as it
   would to name many causes, its grid would move from under the pointer. */
@media screen and (min-width: 60rem) and (min-height: 42rem) {
  .editor {
    position: sticky;
    top: 1rem;
    max-height: calc(100dvh - 4rem);
    grid-auto-rows: max-content;
    overflow-y: auto;
    scrollbar-gutter: stable;
    scrollbar-width: thin;
  }
}

.report { display: grid; grid-template-columns: minmax(0, 1fr); gap: 1rem }

.overview {
  display: grid;
  grid-template-columns: repeat(auto-fit, minmax(min(34rem, 100%), 1fr));
  gap: 1rem;
}

/* Recharges make tables of seven columns, which need the whole width, and headings that wrap. */
.recharging .overview { grid-template-columns: minmax(0, 1fr) }
.recharging :global(:is(th, th *)) { white-space: normal }
.recharging :global(th.numeric span) { text-align: end }

/* With a column for those held, the table of sizes needs the whole width too. */
.holding .overview { grid-template-columns: minmax(0, 1fr) }

/* On screen a long table's columns are all as wide, and would end what doesn't fit in "…". */
@media screen {
  .report :global(td:not(.wrap)) { white-space: normal; overflow-wrap: break-word }
}

@media print {
  .buttons { display: none }
  .report, .overview { display: block }

  /* A table that's wider than the sheet would lose its last columns. */
  .recharging :global(.wrap) { min-width: 5rem }
  .recharging :global(td) { font-size: 0.75rem }

  /* A name that runs over several lines stays on one sheet with its figures. */
  .report :global(tr) { break-inside: avoid }

  /* On paper the arrow for sorting follows its heading, and would push it away from its figures. */
  .report :global(th svg) { display: none }
}

.report { display: grid; grid-template-columns: minmax(0, 1fr); gap: 1rem }

.pair {
  display: grid;
  grid-template-columns: repeat(auto-fit, minmax(min(34rem, 100%), 1fr));
  gap: 1rem;
}

@media print {
  .buttons { display: none }
  .report, .pair { display: block }

  /* On paper the arrow for sorting follows its heading, and would push it away from its figures. */
  .report :global(th svg) { display: none }
}

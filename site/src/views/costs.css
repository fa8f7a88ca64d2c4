.total {
  display: flex;
  justify-content: space-between;
  margin: 0;
  font-weight: 700;
  font-variant-numeric: tabular-nums;
}

.teams :global(.totals) { font-weight: 700 }

progress { width: 100% }

@media print {
  .total { padding: 0.5rem 0.375rem 0; break-before: avoid }
}

.total, .no-payer {
  display: flex;
  justify-content: space-between;
  margin: 0;
  font-variant-numeric: tabular-nums;
}

.total, .teams :global(.totals) { font-weight: 700 }

progress { width: 100% }

@media print {
  .total, .no-payer { padding: 0.5rem 0.375rem 0; break-before: avoid }
}

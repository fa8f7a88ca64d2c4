.toolbar { --gap: 0.125rem; flex-wrap: nowrap }

@media print {
  .toolbar { display: none }
}

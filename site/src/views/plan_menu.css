.example { margin: 0; font-size: 0.8125rem }
.example button { font-size: inherit }

@media print {
  .example button { display: none }
}

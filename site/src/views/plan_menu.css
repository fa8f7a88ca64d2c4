.example { margin: 0; font-size: 0.8125rem }
.link { font-size: inherit }

@media print {
  .link { display: none }
}

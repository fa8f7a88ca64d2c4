.needs {
  display: grid;
  grid-template-columns: auto minmax(0, 1fr);
  align-items: center;
  gap: 0.5rem 1rem;
}

.alert { grid-column: 1 / -1; margin: 0 }
.caption { font-weight: 500 }
.users { gap: 0.125rem 1rem }
.users button { max-width: 100%; white-space: normal; text-align: start }

@media (max-width: 40rem) {
  .needs { grid-template-columns: minmax(0, 1fr) }
}

.hours {
  display: grid;
  grid-template-columns: minmax(0, 5fr) minmax(0, 8fr);
  align-items: start;
  gap: 1rem;
}

@media (max-width: 60rem) {
  .hours { grid-template-columns: minmax(0, 1fr) }
}

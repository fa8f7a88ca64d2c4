.page { max-width: 86rem; margin-inline: auto; padding: 0 clamp(0.75rem, 2.5vw, 2rem) 3rem }

.page > header {
  display: flex;
  flex-wrap: wrap;
  align-items: center;
  gap: 0 0.5rem;
  padding-block: 0.625rem;
  margin-bottom: 1rem;
  border-bottom: 1px solid var(--border);
}

h1 {
  display: flex;
  margin: 0;
  flex: 1;
  align-items: center;
  gap: 0.5rem;
  font-size: clamp(1.05rem, 3vw, 1.4rem);
  color: var(--primary-text);
}

main { display: grid; grid-template-columns: minmax(0, 1fr); gap: 1rem }
.screens, .screen { margin: 0; padding: 0 }
.notice :global(.link) { font-size: inherit }

@media screen and (max-width: 56rem) {
  .notice { order: 1; width: 100% }
}

@media (max-width: 28rem) {
  .screens :global([role=tab]) {
    flex: 1;
    height: auto;
    padding-block: 0.375rem;
    white-space: normal;
  }
}

@media print {
  .screens, .notice :global(.link) { display: none }
}

.page {
  --page-columns: minmax(0, 1fr) minmax(0, min(52%, 660px));
  max-width: 86rem;
  margin-inline: auto;
  padding: 0 1.5rem 3rem;
}

.masthead {
  display: flex;
  flex-wrap: wrap;
  align-items: center;
  gap: 0.125rem 1rem;
  padding-block: 0.625rem;
  border-bottom: 3px double var(--foreground);
}

h1 { margin: 0; font-size: 1.625rem }
.masthead p { flex: 1 1 20rem; margin: 0; color: var(--muted-foreground); font-size: 0.8125rem }

.workbench {
  display: grid;
  grid-template-columns: var(--page-columns);
  align-items: start;
  gap: 0 2rem;
}

.controls > :global(:first-child) { border-top: 0 }
.proof { display: grid; gap: 0.625rem; padding-block: 0.75rem; outline: none }
.toolbar { display: flex; flex-wrap: wrap; gap: 0.375rem }

.ticker {
  position: sticky;
  bottom: 0.5rem;
  display: flex;
  align-items: center;
  justify-content: space-between;
  gap: 0.75rem;
  width: 100%;
  padding: 0.5rem 0.75rem;
  border-radius: var(--radius);
  background: var(--foreground);
  color: var(--background);
  font: 700 0.9375rem/1.15 var(--font-heading);
  text-align: left;
}

.ticker small { color: inherit; font: 0.75rem var(--font-sans); white-space: nowrap }

@media (width > 60rem) {
  .ticker { display: none }
  .proof { position: sticky; top: 0 }
}

@media (max-width: 60rem) {
  .page { --page-columns: minmax(0, 1fr); max-width: 44rem; padding-inline: 0.875rem }
}

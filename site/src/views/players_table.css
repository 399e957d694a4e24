.fact-check {
  display: grid;
  grid-template-columns: var(--page-columns);
  align-items: start;
  gap: 1rem 2rem;
  margin-top: 1rem;
  padding-top: 1rem;
  border-top: 3px double var(--foreground);
}

header { display: flex; flex-wrap: wrap; align-items: end; justify-content: space-between; gap: 0.5rem }
h2 { margin: 0; font: 700 1.5rem var(--font-heading) }
p { margin: 0; color: var(--muted-foreground); font-size: 0.8125rem }
[aria-current="true"] { color: var(--foreground); font-weight: 700 }

.player-card { padding: 1rem 1.25rem; border: 1px solid var(--border); background: var(--card) }
header { display: flex; align-items: start; justify-content: space-between; gap: 0.75rem }
button { flex: none }
button[aria-pressed="true"] { background: var(--foreground); color: var(--background) }
h3 { margin: 0; font: 700 1.5rem var(--font-heading) }
h3 small { margin-left: 0.375rem; color: var(--muted-foreground); font: 400 0.8125rem var(--font-sans) }
h4 { margin: 0 0 0.5rem; color: var(--muted-foreground); font-size: 0.75rem; font-weight: 400 }
.verdict { margin: 0.25rem 0 0.875rem }

ol {
  display: grid;
  grid-template-columns: auto minmax(2rem, 1fr) auto auto;
  gap: 0.3125rem 0.625rem;
  margin: 0;
  padding: 0;
  font-size: 0.8125rem;
}

li { display: grid; grid-column: 1 / -1; grid-template-columns: subgrid; align-items: center }
b { text-align: right }
.length { display: block; height: 0.875rem; background: var(--primary) }
.outside, .working { color: var(--muted-foreground) }
.outside .length { background: color-mix(in srgb, var(--foreground) 22%, transparent) }
.unknown { grid-column: 2 / -1; padding-left: 0.375rem; background: var(--hatching); font-style: italic }

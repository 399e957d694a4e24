.step {
  container-type: inline-size;
  display: grid;
  grid-template-columns: minmax(0, 1fr);
  gap: 0.5rem;
  padding-block: 0.625rem 0.875rem;
  border-top: 1px solid var(--border);
  outline: none;
}

header { display: flex; flex-wrap: wrap; align-items: baseline; gap: 0 0.75rem }
h2 { margin: 0; font-size: 1.125rem }
header p { margin: 0; color: var(--muted-foreground); font-size: 0.8125rem }
.step-number { margin-right: 0.5rem; color: var(--primary-text) }

/* Every option has room for a second line, so that nothing moves when one becomes blocked. */
.option {
  display: flex;
  flex-direction: column;
  justify-content: center;
  gap: 0;
  height: auto;
  min-height: 2.375rem;
  padding: 0.125rem 0.25rem;
  border: 1px solid color-mix(in srgb, var(--foreground) 20%, transparent);
  background: var(--card);
  font-size: 0.8125rem;
  font-weight: 600;
  line-height: 1.2;
  white-space: normal;
}

.option:hover { border-color: var(--foreground) }

.option[aria-pressed="true"] {
  border-color: var(--foreground);
  background: var(--foreground);
  color: var(--background);
}

.blocked {
  border-style: dashed;
  background: var(--hatching);
  box-shadow: none;
  color: var(--muted-foreground);
  font-weight: 400;
}

.option.asked-for { border: 1px solid var(--primary); box-shadow: 0 0 0 1px var(--primary) }

@container (width < 26rem) {
  .option { padding-inline: 0.0625rem; font-size: 0.75rem }
}

small { color: var(--primary-text); font-size: 0.6875rem; line-height: 1.15 }

small :global(svg) {
  display: inline;
  width: 0.9em;
  height: 0.9em;
  margin-right: 0.25em;
  vertical-align: -0.08em;
}

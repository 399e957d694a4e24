.offer {
  padding: 0.625rem 0.75rem;
  border: 1px solid var(--primary);
  border-radius: var(--radius);
  background: color-mix(in srgb, var(--primary) 7%, var(--card));
  font-size: 0.875rem;
  outline: none;
  scroll-margin: 1rem;
}

p { margin: 0 }
.answers { display: flex; flex-wrap: wrap; gap: 0.375rem; margin-top: 0.5rem }
button { height: auto; min-height: 2rem; white-space: normal }

.offer {
  padding: 0.625rem 0.75rem;
  border: 1px solid var(--primary);
  border-radius: var(--radius);
  background: color-mix(in srgb, var(--primary) 7%, var(--card));
  font-size: 0.875rem;
  outline: none;
  scroll-margin-block: 4.5rem 7rem;
}

p { margin: 0 }
.further { margin-top: 0.5rem }
.answers { display: flex; flex-wrap: wrap; gap: 0.375rem; margin-top: 0.5rem }
button { max-width: 100%; height: auto; padding-block: 0.375rem; white-space: normal }

.purchase {
  display: grid;
  gap: 0.5rem;
  padding: 0.75rem 0.875rem;
  border: 1px solid var(--border);
  border-radius: var(--radius);
  background: var(--background);
  overflow-wrap: anywhere;
}

.title { display: flex; flex-wrap: wrap; gap: 0.25rem 0.625rem; align-items: center }
.title .number { margin-inline-start: auto }
.date { justify-self: start; margin-block-start: -0.375rem; font-size: 0.875em; color: var(--muted-foreground) }
.said b { color: var(--side) }
.effect { font-size: 0.875em }

.purchases { display: grid; gap: 0.5rem; margin: 0; padding: 0; list-style: none }

.purchase {
  display: grid;
  gap: 0.5rem;
  padding: 0.75rem 0.875rem;
  border: 1px solid var(--border);
  border-radius: var(--radius);
  background: var(--background);
}

.purchase > p { margin: 0 }
.title { display: flex; gap: 1rem; align-items: baseline; justify-content: space-between }
.title .row { --gap: 0.25rem 0.625rem; min-width: 0 }
.title .number { flex: none }
.date { justify-self: start; margin-block-start: -0.375rem; font-size: 0.875em; color: var(--muted-foreground) }
.said b { color: var(--side) }
.effect { font-size: 0.875em }

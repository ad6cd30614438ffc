.purchase {
  display: grid;
  gap: 0.5rem;
  padding: 0.75rem 0.875rem;
  border: 1px solid var(--border);
  border-radius: var(--radius);
  background: var(--background);
  overflow-wrap: anywhere;
}

.title { display: flex; gap: 1rem; justify-content: space-between }
.title .number { flex: none }

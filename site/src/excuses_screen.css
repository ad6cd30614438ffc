.wallets { display: grid; grid-template-columns: repeat(2, minmax(0, 1fr)); gap: 0.75rem }

.wallet {
  display: flex;
  gap: 0.75rem;
  align-items: center;
  margin: 0;
  padding: 1rem;
  border-radius: calc(var(--radius) * 1.5);
  color: var(--on-side);
  background: var(--side);
}

.wallet.none { color: var(--side); background: none; border: 1px dashed var(--side) }
.wallet strong { display: block; font: 700 1.375rem / 1.2 var(--font-heading) }
.wallet :global(svg) { flex: none; width: 1.75rem; height: 1.75rem }

.tally { display: grid; grid-template-columns: repeat(4, minmax(0, 1fr)); gap: 0.75rem }

.tally > div {
  display: flex;
  flex-direction: column-reverse;
  justify-content: flex-end;
  padding: 1rem 0.5rem;
  border-radius: calc(var(--radius) * 1.5);
  text-align: center;
  color: var(--side, var(--muted-foreground));
  background: color-mix(in srgb, currentColor 9%, var(--card));
}

dt { color: var(--foreground) }
dd { margin: 0; font: 700 2.75rem / 1.1 var(--font-heading) }
.row-link { font-weight: 600; color: var(--primary-text) }

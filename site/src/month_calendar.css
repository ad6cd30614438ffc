.calendar { display: grid; grid-template-columns: repeat(7, minmax(0, 1fr)); gap: 0.25rem; text-align: center }
.weekday { padding-block-end: 0.25rem; font-size: 0.8125em; color: var(--muted-foreground) }

.cell {
  display: grid;
  align-content: start;
  gap: 0.125rem;
  min-height: 3.375rem;
  padding-block: 0.375rem;
  border-radius: 0.5rem;
  font-size: 0.875em;
  font-weight: 600;
  color: var(--foreground);
  background: var(--muted);
  text-decoration: none;
}

a.cell:hover { filter: brightness(0.94) }
.cell[aria-current] { box-shadow: 0 0 0 1px var(--card), 0 0 0 3px var(--foreground) }
.cell.unplayed { font-weight: 400; color: var(--muted-foreground); background: color-mix(in srgb, var(--muted) 35%, transparent) }
.cell.not_counted { background: none; border: 1px dashed var(--muted-foreground) }
.cell.i_won { color: var(--on-side); background: var(--me) }
.cell.partner_won { color: var(--on-side); background: var(--partner) }

.marks { display: flex; gap: 0.125rem; justify-content: center }
.mark { display: flex; color: var(--side) }
.cell:is(.i_won, .partner_won) .mark { color: inherit }

.legend { display: flex; flex-wrap: wrap; gap: 0.25rem 0.875rem; margin: 0; padding: 0; font-size: 0.8125em; color: var(--muted-foreground) }
.legend li { display: flex; gap: 0.3rem; align-items: center; margin: 0 }
.legend i { flex: none; width: 0.75rem; height: 0.75rem; border-radius: 0.2rem; background: var(--side) }

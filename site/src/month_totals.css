dl { display: grid; gap: 0; margin: 0 }

.versus { display: grid; grid-template-columns: 1fr auto 1fr; gap: 0.75rem; align-items: baseline; padding-block: 0.5rem }
.versus + .versus { border-block-start: 1px solid var(--border) }
dt { text-align: center; color: var(--muted-foreground) }
dd { margin: 0; font-size: 1.125em; font-weight: 700; color: var(--side) }
dd.me { order: -1; text-align: start }
dd.partner { text-align: end }

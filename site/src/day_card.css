.day { display: grid; gap: 1rem }
.report { display: grid; gap: 0.75rem; padding-block-start: 1rem; border-block-start: 1px solid var(--border) }
.who { display: flex; gap: 0.625rem; align-items: center }
.who h3 { min-width: 0; margin: 0 }
.standing { flex: none; margin: 0; margin-inline-start: auto; font-weight: 600 }
.standing.clear { color: var(--side) }
.standing.unreported { font-weight: 400; color: var(--muted-foreground) }
.choice > button { flex: 1 1 11rem; min-height: 2.75rem }

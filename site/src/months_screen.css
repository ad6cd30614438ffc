dd:is(.me, .partner) { color: var(--side) }

.scoreboard {
  display: grid;
  gap: 1.25rem;
  padding: clamp(1rem, 3vw, 2rem);
  border-radius: calc(var(--radius) * 2);
  color: #f6f3ec;
  background: linear-gradient(100deg, #0c3d36, #1b2422 45% 55%, #4a2314);
}

p, h2 { margin: 0 }
.sides { display: grid; grid-template-columns: minmax(0, 1fr) auto minmax(0, 1fr); gap: 0.75rem; align-items: center }
.player { display: grid; justify-items: center; gap: 0.25rem; text-align: center }
.player strong { max-width: 100%; overflow: hidden; text-overflow: ellipsis; white-space: nowrap }
.player :global(.avatar) { width: 3rem; height: 3rem; font-size: 1.125rem }
.passes { display: flex; gap: 0.375rem; align-items: center; font-weight: 600; color: var(--side) }
.passes.none { font-weight: 400; color: #b9b8b0 }

.score { display: flex; gap: 0.2em; font: 700 clamp(2.75rem, 9vw, 5.5rem) / 1 var(--font-heading) }
.score span { color: var(--side) }
.score .dash { color: #7d827d }

.bar { display: flex; gap: clamp(2px, 0.4vw, 5px) }
.bar i { flex: 1; height: 0.875rem; border-radius: 0.25rem; background: var(--side) }
.bar .drawn { background: #8b908a }
.bar .left { background: none; box-shadow: inset 0 0 0 1px #ffffff45 }

.verdict { display: grid; justify-items: center; gap: 0.25rem; text-align: center }
.verdict h2 { font: 700 1.5rem / 1.25 var(--font-heading); color: inherit }
.verdict :global(svg) { display: inline; margin-inline-end: 0.5rem; color: #ffd166 }
.verdict p { color: #cfcec6 }

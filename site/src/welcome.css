.welcome {
  display: grid;
  grid-template-columns: minmax(0, 34rem) minmax(0, 24rem);
  gap: 2.5rem 5rem;
  place-content: center;
  align-items: center;
  min-height: 100dvh;
  padding: 2rem 1.25rem;
  background:
    radial-gradient(50rem 30rem at 0 0, color-mix(in srgb, var(--me) 14%, transparent), transparent),
    radial-gradient(50rem 30rem at 100% 100%, color-mix(in srgb, var(--partner) 14%, transparent), transparent);
}

.name { display: flex; gap: 0.5rem; align-items: center; font-weight: 600; color: var(--me) }
h1 { margin-block-end: 0.75rem; font-size: clamp(2rem, 5vw, 3.25rem); line-height: 1.1 }
em { color: var(--partner) }

.steps { display: grid; align-content: start; gap: 1.25rem; margin: 0; padding: 0; list-style: none }
.steps li { display: flex; gap: 1rem; color: var(--muted-foreground) }
.steps strong { display: block; color: var(--foreground) }

.steps :global(svg) {
  flex: none;
  box-sizing: content-box;
  width: 1.25rem;
  height: 1.25rem;
  padding: 0.625rem;
  border-radius: 50%;
  color: var(--me);
  background: color-mix(in srgb, var(--me) 12%, transparent);
}

@media (width < 52rem) {
  .welcome { grid-template-columns: minmax(0, 24rem) }
}

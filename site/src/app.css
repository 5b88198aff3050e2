.frame {
  display: grid;
  grid-template: auto 1fr auto / minmax(0, 1fr);
  gap: 1.25rem;
  max-width: 78rem;
  min-height: 100dvh;
  margin: 0 auto;
  padding: 0.9rem clamp(0.75rem, 3vw, 2rem);
}

header { display: flex; align-items: center; gap: 0.25rem; min-height: 2.4rem }

.home {
  display: flex;
  align-items: center;
  gap: 0.5rem;
  margin-right: auto;
  color: var(--foreground);
  font-family: var(--font-heading);
  font-size: 1.15rem;
  font-weight: 700;
  line-height: 1.1;
  text-decoration: none;
}

.home :global(svg) { flex: none; width: 1.4rem; height: 1.4rem; color: var(--lost) }

footer { color: var(--muted-foreground); font-size: 0.82rem; text-align: center }

@media print { .frame { display: block; min-height: 0; padding: 0 } }

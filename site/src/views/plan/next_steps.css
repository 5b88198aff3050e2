.cards { display: flex; flex-wrap: wrap; align-items: start; gap: 1rem }
.column { display: grid; flex: 1 1 24rem; gap: 1rem; min-width: 0 }
.column:not(:has(*)) { display: none }

h2 { margin: 0; font-size: 1.3rem; font-weight: 700 }

.outcome-card { padding-block: 1.1rem 0.5rem; break-inside: avoid }
.outcome-card header { display: flex; align-items: center; justify-content: space-between; gap: 1rem; margin-bottom: 0.6rem }
.outcome-card ul { margin: 0; padding: 0; list-style: none }

.outcome-card li {
  display: grid;
  grid-template-columns: 7.8rem minmax(0, 1fr);
  align-items: center;
  gap: 0.5rem 1rem;
  margin: 0;
  padding: 0.7rem 0;
  border-top: 1px solid var(--rule);
}

.figure, .told { display: grid }
.figure strong { color: var(--tone); font-family: var(--font-heading); font-size: 1.65rem; font-weight: 700; line-height: 1.1; white-space: nowrap }
.told p { margin: 0; line-height: 1.35; overflow-wrap: anywhere }
small { color: var(--muted-foreground); font-size: 0.85rem }

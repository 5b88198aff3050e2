ul { display: grid; grid-template-columns: repeat(auto-fill, minmax(13rem, 1fr)); margin: 0; padding: 1px 0 0 1px; list-style: none }
li { display: grid; align-content: start; gap: 0.15rem; margin: -1px 0 0 -1px; padding: 0.9rem 1rem; border: 1px dashed var(--muted-foreground); background: var(--sheet); break-inside: avoid }

.name { font-weight: 700; overflow-wrap: anywhere }
strong { color: var(--tone); font-family: var(--font-heading); font-size: 1.35rem; font-weight: 700; line-height: 1.15 }
p { margin: 0; font-size: 0.88rem; line-height: 1.35 }

/* A color on a desk would tell the room what the slip says. */
@media print { li { background: none } strong { color: inherit } }

.paper { display: grid; grid-template-columns: minmax(0, 1fr); gap: 1rem }
header { display: flex; flex-wrap: wrap; align-items: start; justify-content: space-between; gap: 0.6rem 1rem }
h2 { margin: 0; font-size: 1.3rem; font-weight: 700 }
hgroup p { margin: 0; color: var(--muted-foreground) }

@media screen { .print-only { display: none } }
@media print { .paper { display: block } header { margin-bottom: 1rem } }

.plan { display: grid; grid-template-columns: minmax(0, 1fr); gap: 1rem; align-content: start }
.plan :global([role="tablist"]) { flex-wrap: wrap; row-gap: 0 }

.panel { display: grid; grid-template-columns: minmax(0, 1fr); gap: 1rem; margin: 0; padding: 0 }
@media print { .plan, .panel { display: block } }

header { display: flex; flex-wrap: wrap; align-items: end; justify-content: space-between; gap: 0.7rem 1.5rem }
h1 { margin: 0.15rem 0 0; font-size: clamp(1.6rem, 2.7vw, 2.1rem); font-weight: 700; line-height: 1.15 }

.open-questions { display: grid; gap: 0.6rem; width: min(100%, 42rem); margin: 0 auto }
.open-questions ul { margin: 0; padding: 0; list-style: none }
.open-questions li { display: grid; margin: 0; padding: 0.7rem 0; border-top: 1px solid var(--rule) }
.open-questions a { font-weight: 600 }

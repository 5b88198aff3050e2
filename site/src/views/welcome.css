.welcome { display: grid; gap: 2rem 3.5rem; align-items: center }
@media (width > 58rem) { .welcome { grid-template-columns: 1fr 1.1fr } }

.pitch { display: grid; gap: 1.2rem }
h1 { margin: 0; font-size: clamp(2.2rem, 4.4vw, 3.4rem); font-weight: 700; line-height: 1.04; text-wrap: balance }
h1 em { color: var(--lost) }
.lead { margin: 0; font-size: 1.1rem; line-height: 1.5 }

.ways-in > * { min-height: 2.9rem; padding-inline: 1.3rem }
@media (width < 30rem) { .ways-in > * { flex: 1 } }
.ways-in > :not(.primary) { border: 1.5px solid var(--rule); background: var(--sheet) }

.first-aid { margin-top: 0.5rem; padding-top: 1.2rem; border-top: 1px solid var(--rule) }
.first-aid h2 { margin: 0; font-size: 1.2rem }
.first-aid ol { margin: 0.4rem 0 0; padding-left: 1.3rem }

figure { margin: 0 }
figcaption { color: var(--muted-foreground); font-size: 0.9rem; margin: 0 0 0.3rem }
figcaption strong { display: block; color: var(--foreground); font-family: var(--font-heading); font-size: 1.2rem }

.layout { display: flex; flex-wrap: wrap-reverse; align-items: flex-end; gap: 1rem 2.5rem }
article { flex: 3 1 34rem; min-width: 0; font-family: var(--font-heading); font-size: 1.05rem }
label { flex: 1 1 15rem }
textarea { min-height: 7rem }

section { display: grid; gap: 0.3rem 1.2rem; padding: 0.8rem 0; border-top: 1px solid var(--rule) }
@media (width > 40rem) { section { grid-template-columns: 9rem minmax(0, 1fr); align-items: baseline } }
section p { margin: 0 0 0.35rem; line-height: 1.35; overflow-wrap: anywhere }

.signature { display: grid; grid-template-columns: 2fr 1fr; gap: 2rem; margin: 2.5rem 0 0; color: var(--muted-foreground); font-size: 0.9rem; break-inside: avoid }
.signature span { padding-top: 0.2rem; border-top: 1px solid }

@media print {
  .layout { display: block }
  article { font-size: 10.5pt }
}

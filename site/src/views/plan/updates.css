.as-of { display: flex; align-items: center; gap: 0.5rem; white-space: nowrap }

.follow-up, .back-in { display: flex; flex-flow: row wrap; align-items: center; gap: 0.5rem 0.9rem; max-width: none; font-size: 0.9rem }
.follow-up { justify-content: space-between; min-height: 3.3rem; padding: 0.6rem 0; border-top: 1px solid var(--rule); outline: 0 }

.back-in { grid-column: 1 / -1; padding: 0.5rem 0.5rem 0.5rem 0.8rem; border-radius: var(--radius); background: var(--desk) }
.entry { display: flex; gap: 0.5rem; margin-left: auto }

.hand-in { display: flex; flex-flow: row wrap; align-items: center; gap: 0.5rem 1rem; max-width: none; padding-block: 0.8rem }
.whose { flex: 1 1 14rem; min-width: 0 }

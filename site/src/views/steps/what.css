.happening { display: flex; flex-wrap: wrap; align-items: center; gap: 0.6rem }
.happening h2 { display: flex; flex: 1 1 12rem; align-items: center; gap: 0.6rem }
.happening h2 :global(svg) { color: var(--lost) }
.happening label { display: flex; align-items: center; gap: 0.6rem }

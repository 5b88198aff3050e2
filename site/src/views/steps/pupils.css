.adding { display: grid; grid-template-columns: minmax(0, 1fr) auto; align-items: end; gap: 0.6rem }
.adding textarea { max-height: 12rem }
.seats { width: 4rem }
/* Half a row shows at the bottom, as a sign that there are more. */
.roster { max-height: 21.5rem }
@media (width < 40rem) { .roster { max-height: 32.5rem } }
.name { width: 100%; min-width: 5rem }
@media (width > 48rem) { .roster :global(:is(th, td):not(:first-child)) { padding-inline: 0.35rem } }

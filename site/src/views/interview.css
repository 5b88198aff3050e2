.interview { display: grid; grid-template-columns: minmax(0, 1fr); gap: 1.25rem; align-content: start; align-items: start }

@media (width > 60rem) {
  .interview { grid-template-columns: minmax(0, 1.5fr) minmax(0, 1fr) }
  aside { position: sticky; top: 1rem }
}

/* The class list has too many columns to share a small screen with the picture. */
@media (width < 78rem) {
  .has-roster { grid-template-columns: minmax(0, 1fr) }
}

nav { grid-column: 1 / -1; display: flex; flex-wrap: wrap; justify-content: space-between; gap: 0.1rem }

nav a {
  display: flex;
  align-items: center;
  gap: 0.3rem;
  padding: 0.25rem;
  border-radius: 2rem;
  color: var(--muted-foreground);
  font-size: 0.85rem;
  text-decoration: none;
  white-space: nowrap;
}

nav a:hover { color: var(--foreground) }
nav a[aria-current] { background: var(--sheet); box-shadow: 0 0 0 1.5px var(--worked); color: var(--foreground); font-weight: 600 }

.dot { display: grid; place-items: center; width: 1.6rem; height: 1.6rem; border-radius: 50%; background: var(--rule); color: var(--foreground); font-size: 0.8rem; font-weight: 700 }
.answered .dot { background: var(--worked); color: var(--sheet) }
.ready .dot { background: var(--resume); color: var(--sheet) }
.name { padding-right: 0.3rem }
@media (width < 76rem) { .name { display: none } }
@media (width < 28rem) { nav { gap: 0 } nav a { padding: 0.1rem } }

.question { display: grid; grid-template-columns: minmax(0, 1fr); gap: 1.2rem; max-width: none }
h1 { margin: 0.15rem 0 0; font-size: clamp(1.6rem, 3vw, 2.1rem); font-weight: 700; line-height: 1.15 }

.moves { display: flex; padding-top: 1.1rem; border-top: 1px solid var(--rule) }
.moves .primary { margin-left: auto; min-width: 8rem; min-height: 2.7rem }

.problems { margin: 0; padding: 0.7rem 1rem; border-radius: var(--radius); background: color-mix(in srgb, var(--lost) 10%, var(--sheet)); color: var(--lost); list-style: none }

aside h2 { margin: 0; font-size: 1.2rem; font-weight: 700 }
aside p { margin: 0.15rem 0 0; font-size: 0.92rem }

@import "stet/look";

@palette { color: #24466b; gray: warm }

:root {
  --font-heading: "Iowan Old Style", "Palatino Linotype", Palatino, Charter, Georgia, "Liberation Serif", serif;
  --font-size: 16px;
  --radius: 10px;

  --desk: light-dark(#f6f2ea, #171614);
  --sheet: light-dark(#fffdf9, #211f1c);
  --rule: light-dark(#e3dccd, #3a3731);
  --background: var(--sheet);

  /* The chart and the cards use the same color for the same thing. */
  --worked: light-dark(#24466b, #8fb2dc);
  --lost: light-dark(#b93a26, #f08d79);
  --resume: light-dark(#1c6e4a, #74cc9f);
  --wait: light-dark(#8f5a00, #ecb95c);
  --makeup: light-dark(#7039a0, #c9a2ef);
  --lunch: light-dark(#e4e2de, #403e3a);
}

body { background: var(--desk) }
h1:focus { outline: 0 }
h1, h2, h3 { font-family: var(--font-heading); letter-spacing: -0.01em }

.sheet {
  background: var(--sheet);
  border: 1px solid var(--rule);
  border-radius: 14px;
  padding: clamp(1rem, 2.4vw, 1.6rem);
  box-shadow: 0 1px 2px rgb(60 45 20 / 0.05);
}

.hint { margin: 0; color: var(--muted-foreground) }

.fields { display: grid; grid-template-columns: repeat(auto-fill, minmax(min(9rem, 45%), 1fr)); gap: 0.8rem 1rem }
.fields input { width: 100%; min-width: 0 }

/* The answers about one interruption. */
.block { display: grid; grid-template-columns: minmax(0, 1fr); gap: 0.8rem; margin: 0; padding: 0.9rem 1rem 1rem; border: 0; border-radius: var(--radius); background: var(--desk) }
.block h2 { margin: 0; font-size: 1.15rem; font-weight: 700 }

.choices { display: grid; grid-template-columns: repeat(auto-fit, minmax(min(11rem, 40%), 1fr)); gap: 0.6rem }

.choice {
  height: auto;
  min-height: 3.2rem;
  padding: 0.5rem 0.9rem;
  justify-content: flex-start;
  gap: 0.6rem;
  border: 1.5px solid var(--rule);
  background: var(--sheet);
  color: var(--foreground);
  line-height: 1.2;
  text-align: left;
  white-space: normal;
}

.choice svg { flex: none; width: 1.25rem; height: 1.25rem }
.choice:hover { border-color: var(--worked) }
.choice[aria-pressed="true"] { border-color: var(--worked); background: var(--worked); color: var(--sheet) }

button.link:has(svg) { display: inline-flex; align-items: center; gap: 0.4rem }
dialog { width: min(32rem, 100% - 1.5rem); max-width: none }
.floating-panel[role="listbox"], .floating-panel:has([role="listbox"]) { max-height: 15rem !important }

input.time { width: 7rem; font-variant-numeric: tabular-nums }

.eyebrow {
  margin: 0;
  font-family: var(--font-sans);
  color: var(--muted-foreground);
  font-size: 0.78rem;
  font-weight: 600;
  letter-spacing: 0.07em;
  text-transform: uppercase;
}

.verdict-resume { --tone: var(--resume) }
.verdict-wait { --tone: var(--wait) }
.verdict-makeup { --tone: var(--makeup) }
.verdict-finished { --tone: var(--worked) }

.verdict {
  padding: 0.1em 0.6em;
  border-radius: 1em;
  background: color-mix(in srgb, var(--tone) 13%, transparent);
  color: var(--tone);
  font-size: 0.8rem;
  font-weight: 700;
  white-space: nowrap;
}

@media print {
  :root { --sheet: white }
  body { background: none }
  .screen-only { display: none !important }
  .sheet { border: 0; padding: 0; box-shadow: none; background: none }
}

.chart { container-type: inline-size; print-color-adjust: exact }

/* A lane has its names above its track, until the chart is wide enough to put them beside it. */
.lanes { --before: 0rem; --after: 0rem; position: relative; isolation: isolate; margin-top: 0.3rem; padding-top: 2.3rem }

.lane {
  display: grid;
  grid-template: "who outcome" auto "track track" auto "small small" auto / minmax(0, 1fr) auto;
  align-items: center;
  gap: 0 0.5rem;
  padding: 0.42rem 0;
  break-inside: avoid;
}

.who { grid-area: who; display: flex; align-items: baseline; gap: 0.45rem; font-size: 0.88rem; font-weight: 400; line-height: 1.25 }
.label { display: flex; flex-wrap: wrap; align-items: baseline; gap: 0 0.5rem; min-width: 0; background: var(--sheet) }
.names { overflow-wrap: anywhere }
.label small { color: var(--muted-foreground); font-size: 0.76rem; font-style: italic }

.count {
  flex: none;
  min-width: 1.55rem;
  padding: 0 0.2rem;
  border-radius: 0.35rem;
  background: var(--desk);
  box-shadow: inset 0 0 0 1px var(--rule);
  font-size: 0.78rem;
  font-weight: 700;
  line-height: 1.3rem;
  text-align: center;
}

.outcome { grid-area: outcome; display: flex; align-items: center; gap: 0.5rem; background: var(--sheet) }
.headline { display: none; font-size: 0.85rem; font-weight: 400; line-height: 1.2 }

.track { grid-area: track; position: relative; height: 1.35rem; margin-top: 0.45rem }
.detail-sketch .track { height: 0.9rem }

.stretch {
  container-type: inline-size;
  position: absolute;
  inset-block: 0;
  display: grid;
  place-items: center;
  border-radius: 4px;
  outline: 1px solid var(--sheet);
  font-size: 0.74rem;
  line-height: 1;
}

.small-print { grid-area: small; container-type: inline-size }
.small-print span { display: none; max-width: max-content; padding-top: 0.15rem; background: var(--sheet); color: var(--muted-foreground); font-size: 0.76rem; font-weight: 400; line-height: 1.25 }

/* A digit needs 0.45rem. */
@container (width < 0.9rem) { .stretch:not(.one-digit) b { visibility: hidden } }
@container (width < 0.45rem) { .stretch b { visibility: hidden } .small-print span { display: block } }
@container (width < 2.6rem) { .stretch i { visibility: hidden } }

@media (prefers-reduced-motion: no-preference) {
  .stretch { transition: left 0.3s, width 0.3s }
}

.kind-worked { background: var(--worked); color: var(--sheet) }
.kind-owed { background: var(--resume); color: var(--sheet) }
.kind-lunch { background: var(--lunch); color: var(--muted-foreground) }

.kind-lost {
  background: repeating-linear-gradient(-50deg,
    color-mix(in srgb, var(--lost) 27%, var(--sheet)) 0 3px,
    color-mix(in srgb, var(--lost) 11%, var(--sheet)) 3px 7px);
  color: var(--lost);
}

.kind-stopped {
  background: repeating-linear-gradient(50deg,
    color-mix(in srgb, var(--foreground) 20%, var(--sheet)) 0 3px,
    color-mix(in srgb, var(--foreground) 8%, var(--sheet)) 3px 7px);
  color: var(--foreground);
}

.kind-waiting { background: color-mix(in srgb, var(--wait) 17%, var(--sheet)); border: 1px dotted var(--wait); color: var(--wait) }
.kind-waived { background: var(--sheet); border: 1px dashed var(--muted-foreground); color: var(--muted-foreground) }
.kind-deferred { background: color-mix(in srgb, var(--makeup) 8%, var(--sheet)); border: 1px dashed var(--makeup); color: var(--makeup) }

.must-leave, .swatch.leave { width: 4px; border-radius: 2px; background: var(--foreground) }
/* The mark stops short of the middle of the track, where the numbers are. */
.must-leave { position: absolute; top: -7px; height: 11px; translate: -50% }

.scale { position: absolute; inset: 0 var(--after) 0 var(--before); z-index: -1; font-size: 0.74rem }
.tick, .now { position: absolute; bottom: 0 }
.tick { top: 2.2rem; border-left: 1px solid var(--rule); color: var(--muted-foreground) }
.now { top: 2.2rem; border-left: 2px solid var(--foreground); translate: -1px }
.tick span, .now span { position: absolute; bottom: 100%; translate: -50%; line-height: 1.1rem }
.now span { margin-bottom: 1.05rem; padding: 0 0.45rem; border-radius: 1em; background: var(--foreground); color: var(--sheet); font-weight: 700 }
.tick:first-child span { translate: 0 }

.legend { display: flex; flex-wrap: wrap; gap: 0.2rem 1.1rem; margin: 0.8rem 0 0; padding: 0; color: var(--muted-foreground); font-size: 0.8rem; list-style: none }
.legend li { display: flex; align-items: center; gap: 0.4rem; margin: 0 }
.swatch { width: 1.2rem; height: 0.8rem; border-radius: 3px }

details { margin: 0; padding: 0; border: 0 }
summary.lane { margin: 0; border-radius: 0.4rem; cursor: pointer; list-style: none }
summary.lane::before, summary.lane::after { content: none }
summary.lane:hover .names, details[open] .names { text-decoration: underline; text-underline-offset: 0.2em }

.workings { margin: 0.2rem 0 0.7rem; padding: 0.8rem 1rem; border-radius: var(--radius); background: var(--desk); font-size: 0.92rem }
.workings ol { margin: 0.3rem 0 0; padding-left: 1.3rem }
.workings li { margin: 0.1rem 0 }

@container (width > 52rem) {
  .lanes { --before: 16rem; --after: 18rem }
  .lane { grid-template: "who track outcome" 1fr "who small outcome" auto / var(--before) minmax(0, 1fr) var(--after); gap: 0; min-height: 2.6rem }
  .who { padding-right: 0.8rem }
  .outcome { padding-left: 1rem }
  .outcome .verdict { min-width: 4.6rem; text-align: center }
  .headline { display: block }
  .track { height: 1.55rem; margin-top: 0 }
}

.wave { display: grid; grid-template-columns: minmax(0, 1fr) auto 2rem; align-items: center; gap: 0.4rem 0.8rem; padding-top: 0.8rem; border-top: 1px solid var(--rule) }
.more { justify-self: start; text-align: left; white-space: normal }

@media (width < 36rem) {
  .wave { grid-template-columns: minmax(0, 1fr) 2rem }
  .wave > :first-child { grid-column: 1 / -1 }
}

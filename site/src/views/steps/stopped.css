.stop { display: grid; grid-template-columns: minmax(0, 1fr) auto auto; align-items: center; gap: 0.6rem }
.more { justify-self: start; text-align: left; white-space: normal }

@media (width < 36rem) {
  .stop { grid-template-columns: minmax(0, 1fr) auto }
  .stop > :first-child { grid-column: 1 / -1 }
}

.reminder { gap: 0.2rem; padding-block: 0.7rem }

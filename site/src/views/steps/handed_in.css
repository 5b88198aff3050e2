.hand-in { display: grid; grid-template-columns: minmax(0, 1fr) auto; align-items: center; gap: 0.6rem; overflow-wrap: anywhere }

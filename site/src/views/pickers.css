.seats { display: grid; grid-template-columns: repeat(auto-fill, minmax(7.2rem, 1fr)); gap: 0.4rem }

.seats label {
  display: flex;
  align-items: center;
  gap: 0.45rem;
  min-height: 2.5rem;
  padding: 0.2rem 0.55rem;
  border: 1.5px solid var(--rule);
  border-radius: 0.5rem;
  background: var(--sheet);
  font-size: 0.92rem;
  line-height: 1.15;
  overflow-wrap: anywhere;
  cursor: pointer;
}

.seats input { flex: none; margin: 0 }
.seats label:has(:checked) { border-color: var(--worked); background: color-mix(in srgb, var(--worked) 12%, var(--sheet)) }
.tally { font-size: 0.9rem }

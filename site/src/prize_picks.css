h2, p, .prize-pick :global(.alert) { margin: 0 }
.prize-pick { display: grid; grid-template-columns: minmax(0, 1fr); gap: 0.3rem }
.about { display: flex; align-items: baseline; justify-content: space-between; gap: 0.75rem; overflow-wrap: anywhere }
.about small { flex: none }
select, button { min-height: 2.75rem }
select { width: 100%; text-overflow: ellipsis }

/* Nothing here wraps, so that other people's picks can't move the ballot under a finger. */
.pick-counts {
  display: grid;
  grid-template-columns: repeat(auto-fit, minmax(min(14em, 100%), 1fr));
  gap: 0.3em;
  padding: 0;
  list-style: none;
  white-space: nowrap;
}

.pick-counts li {
  display: flex;
  justify-content: space-between;
  gap: 0.5em;
  margin: 0;
  padding: 0.25em 0.6em;
  border-radius: var(--radius);
  background: var(--secondary);
}

.pick-counts span { overflow: hidden; text-overflow: ellipsis }

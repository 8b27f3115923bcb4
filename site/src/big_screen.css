main {
  display: grid;
  grid-template-columns: minmax(0, 1fr);
  align-content: start;
  gap: 1em;
  min-height: 100dvh;
  padding: 1.5em;
  background: var(--background);
  color: var(--foreground);
  font-size: max(1rem, 1.5vw);
}

header { display: flex; flex-wrap: wrap; align-items: center; justify-content: space-between; gap: 1em }
h1 { font-size: 2.8em; line-height: 1.2 }
h1 a { color: inherit; text-decoration: none }
main :global(.badge) { font-size: 0.85em }
.count strong { color: var(--primary-text); font-size: 3.2em; line-height: 1 }

.invitation {
  display: flex;
  flex-wrap: wrap;
  align-items: center;
  justify-content: center;
  gap: 0.4em;
  max-width: none;
  padding: 0.6em;
  border-radius: var(--radius);
  background: var(--primary);
  color: var(--primary-foreground);
  font-size: 1.4em;
}

.tiles { grid-template-columns: repeat(auto-fill, minmax(min(17em, 100%), 1fr)); font-size: 1.1em }
.tiles.crowded { font-size: max(1rem, 0.65em) }
.card { display: grid; align-content: space-between; gap: 0.6em; padding: 0.8em }
.card.quiet { border-color: var(--warning-mark) }

.outcome { display: flex; flex-wrap: wrap; align-items: start; gap: 1.5em }
.outcome > :global(*) { flex: 2 1 34em; min-width: 0 }
.outcome > :global(.hero) { flex: 1 1 16em }
.outcome :global(table) { font-size: max(1rem, 1.2vw) }
.outcome :global(.score .axis) { width: 7vw }

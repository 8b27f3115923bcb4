.pot-title { display: inline-flex; align-items: center; gap: 0.6em; font-weight: 600; overflow-wrap: anywhere }

.pot-number {
  display: inline-grid;
  flex: none;
  place-items: center;
  width: 2.1em;
  height: 1.9em;
  border-radius: 0.25em 0.25em 0.85em 0.85em;
  background: var(--foreground);
  color: var(--background);
  font: 700 0.9em var(--font-sans);
  print-color-adjust: exact;
}

.labels { display: flex; flex-wrap: wrap; align-items: center; gap: 0.3rem 0.4rem }
.heat { display: inline-flex; align-items: center; color: var(--primary-text); font-size: 0.85em }
.heat span { margin-inline: 0.2em; font-weight: 600 }

.entered { color: var(--muted-foreground); font-size: 0.85em }
.prizes ul { display: contents }
.prizes li { flex: 0 1 auto; margin: 0; white-space: normal; overflow-wrap: anywhere }
.prizes :global(svg) { flex: none }

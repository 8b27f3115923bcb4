.pot { display: flex; flex-direction: column; gap: 0.5rem; padding: 1rem; scroll-margin: 5rem }
h2, p { margin: 0 }
.pot.tried { border-color: var(--primary) }
.pot.favorite { background: var(--selected); box-shadow: 0 0 0 1px var(--primary) }
.foot { display: grid; gap: 0.6rem; margin-top: auto }
.own { display: flex; align-items: center; gap: 0.5rem; min-height: 2.75rem; color: var(--muted-foreground) }

/* These are pressed with one thumb, by someone who's holding a bowl. */
.choices { display: grid; grid-template-columns: 1fr 1fr; gap: 0.5rem }
.choices > * { min-height: 2.75rem }

.choices label {
  display: flex;
  align-items: center;
  justify-content: center;
  border-radius: var(--radius);
  background: var(--secondary);
  font-weight: 600;
  cursor: pointer;
}

.choices [aria-pressed=true] { border-color: transparent; background: var(--primary); color: var(--primary-foreground) }
.choices [aria-pressed=true] :global(svg) { color: inherit; fill: currentColor }

.ballot-status {
  position: sticky;
  bottom: 0.75rem;
  display: flex;
  flex-wrap: wrap;
  align-items: center;
  gap: 0.3rem 0.75rem;
  min-height: 3.5rem;
  padding: 0.6rem 1rem;
  border: 1px solid var(--warning-mark);
  border-radius: var(--radius);
  background: var(--warning-soft);
  box-shadow: 0 6px 24px #0003;
}

.ballot-status.cast { border-color: var(--success-mark); background: var(--success-soft) }
.ballot-status p { flex: 1; max-width: none }
.ballot-status :global(svg) { flex: none; width: 1.4rem; height: 1.4rem }
.picked { display: flex; flex-basis: 100%; align-items: center; gap: 0.75rem }
.picked button { min-height: 2.5rem }

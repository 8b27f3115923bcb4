.traffic {
  display: flex;
  flex-wrap: wrap;
  justify-content: space-between;
  gap: 0.2em;
  color: var(--muted-foreground);
  font-size: 0.85em;
}

.warning { font-weight: 600 }
.track { width: 100%; height: 0.45em; border-radius: 1em; background: var(--accent) }
.track div { height: 100%; border-radius: inherit; background: var(--input); transition: width 0.4s }
.quiet .track div { background: var(--warning-mark) }

/* Its height is fixed, so that other people's ticks can't move the ballot under a finger. */
.try-next { display: flex; align-items: center; gap: 0.5rem; height: 3rem; overflow-x: auto; white-space: nowrap }
.try-next > *, .try-next > :global(svg) { flex: none }
.try-next button { min-height: 2.6rem }

/* A phone only has room for the pots' numbers. */
@media (width < 40rem) {
  .try-next :global(.pot-name) { display: none }
}

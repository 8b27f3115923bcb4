.join { max-width: none; background: var(--selected); border-color: transparent }
.join .row { flex-wrap: nowrap; align-items: start }
a.card { height: 100%; color: inherit; text-decoration: none; --gap: 0.5rem }
a.card:hover { border-color: var(--primary) }
a.card :global(.badge) { display: flex; width: fit-content; margin-bottom: 0.5rem }

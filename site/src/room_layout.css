body:has(.room) :global(#notices) { display: none }
.outage { position: fixed; inset: auto 0 1rem; width: fit-content; margin-inline: auto }

/* One rule for `body:has(.room) #notices` would have Chromium restyle the page at most changes. */
body:has(.room) { --notices-visibility: hidden }
:global(#notices) { visibility: var(--notices-visibility) }

.outage { position: fixed; inset: auto 0 1rem; width: fit-content; margin-inline: auto }

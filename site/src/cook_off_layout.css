.sections { display: flex; gap: 1.5rem; overflow-x: auto; border-bottom: 1px solid var(--border) }

.sections a {
  padding-block: 0.6rem;
  border-bottom: 2px solid transparent;
  color: var(--muted-foreground);
  font-weight: 600;
  text-decoration: none;
  white-space: nowrap;
}

.sections a[aria-current] { border-color: var(--primary); color: var(--foreground) }
.badge { margin-inline-end: 0.3rem }

.note {
  display: flex;
  align-items: center;
  justify-content: start;
  gap: 0.5rem;
  min-height: 2rem;
  color: var(--muted-foreground);
}

.note :global(svg) { flex: none }
q { color: var(--foreground); font-style: italic; overflow-wrap: anywhere }
form div { flex: 1 1 8rem }

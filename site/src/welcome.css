.welcome {
  display: grid;
  grid-template-columns: repeat(auto-fit, minmax(min(20rem, 100%), 1fr));
  align-items: center;
  gap: 2rem 3rem;
  max-width: 62rem;
  min-height: 100dvh;
  margin-inline: auto;
  padding: 1.5rem;
}

h1 { font-size: clamp(2rem, 5vw, 3.5rem); line-height: 1.05 }
.lead { font-size: 1.25rem; color: var(--muted-foreground) }
ul { display: grid; gap: 0.6rem; padding: 0; font-size: 1rem }
li { display: flex; gap: 0.75rem }
li :global(svg) { flex: none; width: 1.4rem; height: 1.4rem; color: var(--primary-text) }

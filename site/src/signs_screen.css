.sign {
  display: grid;
  justify-items: center;
  gap: 1rem;
  padding: 2.5rem 1.5rem;
  border: 2px dashed var(--input);
  font-size: 1.25rem;
  text-align: center;
  break-inside: avoid;
}

.sign > * { margin: 0 }
.sign :global(.badge) { font-size: 0.85em }
h2 { font: 700 clamp(1.6rem, 6vw, 2.6rem) / 1.1 var(--font-heading) }
.muted { font-size: 1rem }
.muted strong { display: block; font-size: 1.5rem }
.sign :global(.prizes) { justify-content: center }

.hero h2 { font: 700 clamp(1.8em, 5vw, 2.8em) / 1.1 var(--font-heading) }

.award { display: grid; grid-template-columns: minmax(0, 1fr); align-content: start; gap: 0.3em; margin: 0; padding: 1em }
.award > * { margin: 0 }
.award h3 { display: flex; align-items: center; gap: 0.4em; color: var(--primary-text); font-size: 1.1em }
.award h3 > :global(svg), .award small { flex: none }
.tied { max-width: none; font-size: 1.5em; font-weight: 700; line-height: 1.2 }
.tied.many { font-size: 0.85em }
h2 small, h3 small { font-size: 0.8em; font-weight: 400 }

.place { font-size: 1.15em; font-weight: 700; white-space: nowrap }
.place small { font-weight: 400 }
.winner { color: var(--primary-text) }
.entrant { display: flex; flex-wrap: wrap; align-items: center; gap: 0.1rem 0.6rem; padding-block: 0.3rem }
.entrant .muted { overflow-wrap: anywhere }

.score { display: inline-flex; vertical-align: middle; align-items: center; gap: 0.5rem }
.score strong { min-width: 3.6em; text-align: end }
.axis { position: relative; width: clamp(6rem, 16vw, 14rem); height: 1.5rem }
.axis::after { content: ""; position: absolute; inset: 0 auto 0 50%; border-left: 1px solid var(--input) }
.bar { position: absolute; inset: 20% 50% 20% auto; border-radius: 4px 0 0 4px; background: var(--input) }
.ahead { color: var(--primary-text) }
.ahead .bar { inset: 20% auto 20% 50%; border-radius: 0 4px 4px 0; background: var(--primary) }

/* On a phone, one line under the pot's name replaces the three columns of figures. */
.record { display: none; width: 100% }

@media (width < 46rem) {
  .record { display: block }
  .axis, .standings :global(:is(th, td):nth-child(n + 3):not(:last-child)) { display: none }
  .standings :global(:is(th, td):nth-child(2)) { min-width: 0; padding-inline: 0 }
}

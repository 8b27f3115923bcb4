main {
  display: grid;
  grid-template-columns: minmax(0, 1fr);
  align-content: start;
  gap: 1em;
  min-height: 100dvh;
  padding: 1.5em;
  background: var(--background);
  color: var(--foreground);
  font-size: max(1rem, 1.5vw);
}

header { display: flex; flex-wrap: wrap; align-items: center; justify-content: space-between; gap: 1em }
h1 { font-size: 2.8em; line-height: 1.2 }
h1 a { color: inherit; text-decoration: none }
main :global(.badge) { font-size: 0.85em }
.count strong { color: var(--primary-text); font-size: 3.2em; line-height: 1 }

.invitation {
  display: flex;
  flex-wrap: wrap;
  align-items: center;
  justify-content: center;
  gap: 0.4em;
  max-width: none;
  padding: 0.6em;
  border-radius: var(--radius);
  background: var(--primary);
  color: var(--primary-foreground);
  font-size: 1.4em;
}

.tiles { grid-template-columns: repeat(auto-fill, minmax(min(17em, 100%), 1fr)); font-size: 1.1em }
.card { display: grid; align-content: space-between; gap: 0.6em; padding: 0.8em }
.card.quiet { border-color: var(--warning-mark) }

.picks { padding: 0.3em 0.6em; border-radius: var(--radius); background: var(--secondary) }
.picks h2 { margin: 0 0 0.2em; color: var(--primary-text); font-size: 1em; line-height: 1.2 }
.picks :global(.pick-counts) { margin: 0 }
.picks :global(.pick-counts li) { padding: 0 }

/* The podium has the winner's banner, and below it the winners of any prizes. */
.outcome { display: flex; flex-wrap: wrap; align-items: start; gap: 1.5em }
.outcome > :global(*) { flex: 2 1 34em; min-width: 0 }
.outcome :global(table) { font-size: max(1rem, 1.2vw) }
.outcome :global(.score .axis) { width: 7vw }
.podium { display: grid; grid-template-columns: minmax(0, 1fr); gap: 0.3em }
main:not(.prized) .podium { flex: 1 1 16em }

/* Nobody scrolls a TV, so everything but the table of standings has to fit on one. */
@media screen and (width >= 56rem) and (height >= 30rem) {
  main { grid-template-rows: auto minmax(0, 1fr); gap: 0.6em; height: 100dvh; padding-block: 0.8em }
  header { flex-wrap: nowrap }
  .count { flex: none }
  hgroup { min-width: 0 }
  hgroup > :global(*) { max-width: none; overflow: hidden; white-space: nowrap; text-overflow: ellipsis }

  /* These names are cut short after as many lines as their `--lines` says. */
  .card :global(.pot-name), .podium :global(.hero :is(h2, strong)) {
    display: -webkit-box;
    -webkit-box-orient: vertical;
    -webkit-line-clamp: var(--lines);
    overflow: hidden;
  }

  /* Until the close, the pots share the height that's left, and their text shrinks to fit. */
  .tasting { grid-template-rows: auto auto minmax(0, 1fr) }
  .tasting.prized { grid-template-rows: auto auto minmax(0, 1fr) auto; gap: 0.4em; padding-block: 0.4em }
  .invitation { padding-block: 0.3em }
  .prized .invitation { margin: 0 }
  .picks { font-size: 0.75em; line-height: 1.2; text-align: center }
  .picks :global(.pick-counts) { display: flex; flex-wrap: wrap; justify-content: center; gap: 0.1em 4% }
  .picks :global(.pick-counts li) { max-width: 30% }

  .tiles { grid-auto-rows: minmax(0, 7em); gap: 0.3em; margin: 0 }
  .tiles.three-across { grid-template-columns: repeat(3, 1fr) }
  .tiles.four-across { grid-template-columns: repeat(4, 1fr) }
  .tiles.five-across { grid-template-columns: repeat(5, 1fr) }
  .card { container-type: size; grid-template-columns: minmax(0, 1fr); gap: 0; padding: 0.6em }
  .five-across .card { padding: 0.2em 0.35em }
  .card > :global(*) { font-size: min(6.5cqw, 30cqh); line-height: 1.2 }
  .card :global(.pot-number) { height: 1.5em }
  .card :global(.track) { height: 0.3em }
  .card :global(.pot-name) { --lines: 1 }

  @container (aspect-ratio < 3.6) {
    .card :global(.pot-name) { --lines: 2 }
  }

  /* After the close, the podium is beside the table. */
  .outcome { flex-wrap: nowrap }
  .outcome > :global(*) { max-height: 100% }
  .podium { font-size: min(1.5vw, 2.67dvh) }
  .podium :global(.hero) { grid-template-columns: minmax(0, 1fr); grid-auto-rows: max-content }
  .podium :global(.hero h2) { --lines: 4; font-size: 2.8em }
  .podium :global(.hero strong) { --lines: 3; overflow-wrap: anywhere }

  /* With no prizes, the banner has the podium to itself, and room for any tie at full size. */
  main:not(.prized) .podium { grid-template-rows: minmax(0, 1fr) }
  main:not(.prized) :global(.tied) { font-size: 1.5em }

  /* With prizes, the podium takes half of the width, and the banner shrinks to make room. */
  .prized .outcome { gap: 0.8em }
  .prized .outcome > :global(*) { flex: 1 1 0 }
  .prized .outcome :global(.score .axis) { display: none }
  .prized .podium { font-size: min(1.3vw, 2.3dvh); line-height: 1.2 }
  .prized .podium :global(.emblem) { display: none }
  .prized .podium :global(.hero) { gap: 0.3em; padding: 0.7em }
  .prized .podium :global(.hero h2) { --lines: 2; font-size: 2em }
  .prized .podium :global(.tied.many) { line-height: 1 }
  .podium :global(.awards) { grid-template-columns: minmax(0, 1fr); gap: 0.3em; margin: 0 }
  .podium :global(.award) { gap: 0.1em; padding: 0.25em 0.6em }
  .podium :global(.award h3) { font-size: 1em; line-height: inherit }
  .podium :global(.award .pot-title) { font-size: 1.15em }
  .podium :global(.award .pot-number) { height: 1.5em }
  .podium :global(.award p.muted) { font-size: 0.9em }

  .prized .podium :global(:is(.hero strong, .prize-name, .pot-name, .award p.muted)) {
    display: block;
    max-width: 100%;
    overflow: hidden;
    white-space: nowrap;
    text-overflow: ellipsis;
  }
}

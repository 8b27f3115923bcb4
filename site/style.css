@import "stet/look";

@palette { color: #c2410c; gray: warm }

:root {
  --radius: 12px;
  --font-size: 15px;
  --font-heading: "Iowan Old Style", Charter, Georgia, serif;
}

h1, h2, h3, p { overflow-wrap: anywhere }

/* A list of cards, as many to a row as fit. */
.tiles {
  display: grid;
  grid-template-columns: repeat(auto-fill, minmax(min(19rem, 100%), 1fr));
  gap: 1rem;
  padding: 0;
  list-style: none;
}

/* A centered announcement. */
.hero {
  display: grid;
  justify-items: center;
  gap: 0.6rem;
  padding: 2rem 1rem;
  border-radius: var(--radius);
  background: var(--selected);
  text-align: center;
}
.hero > * { margin: 0 }

/* A large icon on a disc. */
.emblem {
  display: grid;
  flex: none;
  place-items: center;
  width: 4rem;
  height: 4rem;
  border-radius: 50%;
  background: var(--primary);
  color: var(--primary-foreground);
}
.emblem svg { width: 55%; height: 55% }

/* A refusal shouldn't cover the ballot's status, which is tallest with a notice and prizes. */
#notices { margin-bottom: 13rem }

/* Nor should that status cover the control that has the focus. */
html { scroll-padding-bottom: 13rem }

.sign-in { width: 100%; max-width: 24rem; margin-inline: auto }
.signed-out { visibility: hidden }
.sign-in-again { width: 26rem; border: 0; background: none; box-shadow: none }
.sign-in-again[open] { display: grid; gap: 1rem }
.sign-in-again > .row { order: -1 }
.sign-in-again::backdrop { background: var(--background) }
fieldset[name=code] { display: contents }

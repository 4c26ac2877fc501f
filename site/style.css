@import "stet/look";

@palette { color: #d9824f; gray: warm }

:root {
  --font-heading: "Iowan Old Style", "Palatino Linotype", Palatino, Georgia, "Liberation Serif", serif;
  --slip: #ece1ca;
  --clay: #3a1d14;
  --ember: #f0a070;
  --gold: #ecc766;
  --faded: #b3a595;
  --board: rgb(255 236 210 / 0.055);
  --edge: rgb(255 236 210 / 0.14);
}

body {
  background: radial-gradient(70rem 44rem at 38% 18rem, #3d322b, transparent) no-repeat, #1e1916;
  color: var(--slip);
}

h1,
h2 {
  font-family: var(--font-heading);
  font-weight: 500;
  letter-spacing: 0;
}

.workshop {
  display: grid;
  grid-template-columns: minmax(0, 1fr);
  gap: 1rem;

  /* In a short window the page narrows, so that the tile and the rack both stay in view. */
  max-width: clamp(60rem, 161dvh - 5rem, 72rem);
  margin-inline: auto;
  padding: 1rem clamp(0.6rem, 2.5vw, 1.5rem) 4rem;
  background: none;
  color: inherit;
}

.workshop > header {
  display: grid;
  grid-template-columns: 1fr auto;
  align-items: start;
}

hgroup {
  display: flex;
  flex-wrap: wrap;
  align-items: baseline;
  gap: 0.1rem 1rem;
}

h1 {
  font-size: clamp(1.5rem, 7vw, 1.9rem);
}

hgroup p {
  margin: 0;
  color: var(--faded);
}

canvas {
  display: block;
  width: 100%;
  height: auto;
}

main {
  display: grid;
  grid-template:
    "workbench score" auto
    "workbench menu" auto
    "workbench readings" 1fr
    / minmax(0, 1fr) 17rem;
  gap: 0.5rem 2rem;
}

@media (width < 58rem) {
  .workshop {
    max-width: clamp(34rem, 161dvh - 29rem, 53rem);
  }

  main {
    grid-template: "score" "workbench" "." 0.25rem "menu" "." 0.25rem "readings" / minmax(0, 1fr);
  }
}

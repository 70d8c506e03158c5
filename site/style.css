@import "stet/look";

@palette { color: #f2c14e; gray: warm }

:root {
  --font-heading: "Iowan Old Style", "Palatino Linotype", Palatino, Georgia, serif;
  --radius: 0.7rem;
  --dusk: #141c15;
  --gutter: clamp(0.6rem, 2.4vmin, 1.6rem);
}

/* The field is as large as the window lets it be, with the panel beside it or below it. */
main {
  --stage-width: min(100dvh - 2 * var(--gutter), 100vw - 25rem, 62rem);
  display: grid;
  grid-template-columns: var(--stage-width) minmax(0, 25rem);
  gap: calc(2 * var(--gutter));
  justify-content: center;
  align-items: center;
  min-height: 100dvh;
  padding: var(--gutter);
  background: radial-gradient(120% 90vh at 25% 0%, #2c3b24, var(--dusk) 75%) var(--dusk);
}

.stage {
  position: relative;
  container-type: inline-size;
}

.stage canvas {
  display: block;
  width: 100%;
  height: auto;
  border-radius: 1.1rem;
  box-shadow: 0 1rem 3rem #0008;
}

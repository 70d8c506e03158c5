@import "stet/look";

@palette { color: #f2c14e; gray: warm }

:root {
  --font-heading: "Iowan Old Style", "Palatino Linotype", Palatino, Georgia, serif;
  --font-size: 1rem;
  --radius: 0.7rem;
  --dusk: #141c15;
  --gold: #f2c14e;
  --water: #4db5ec;
  --right: #9fdc6a;
  --wrong: #ff9478;
  --gutter: clamp(0.6rem, 2.4vmin, 1.6rem);
}

/* The field is as large as the window lets it be, with the panel beside it or below it. */
main {
  --stage-width: min(100dvh - 2 * var(--gutter), 100vw - 25rem, 62rem);
  display: grid;
  grid-template-columns: var(--stage-width) minmax(0, 25rem);
  gap: calc(2 * var(--gutter));
  justify-content: center;
  align-items: center;
  min-height: 100dvh;
  padding: var(--gutter);
  background: radial-gradient(120% 90vh at 25% 0%, #2c3b24, var(--dusk) 75%) var(--dusk);
}

.stage {
  position: relative;
  container-type: inline-size;
}

.stage canvas {
  display: block;
  width: 100%;
  height: auto;
  border-radius: 1.1rem;
  box-shadow: 0 1rem 3rem #0008;
}

.gate {
  position: absolute;
  display: grid;
  place-items: center;
  width: 5.6cqw;
  height: 5.6cqw;
  min-height: 0;
  padding: 0;
  translate: -50% -50%;
  border: 0.35cqw solid #4a2c12;
  border-radius: 28%;
  background: #fff6dc;
  color: #4a2c12;
  box-shadow: 0 0.5cqw 0 #4a2c12, 0 0.8cqw 1.6cqw #0005;
  cursor: pointer;
  touch-action: manipulation;
  transition: scale 120ms, opacity 120ms, background-color 120ms;
}

/* On a phone a gate is small, so it takes taps from a wider area. */
.gate::before { content: ""; position: absolute; inset: -4cqw }
.gate svg { width: 3.6cqw; height: 3.6cqw; stroke-width: 3 }
.gate:enabled:hover { scale: 1.1; background-color: #ffdf80 }
.gate:disabled:not(.opened) { opacity: 0.5; scale: 0.8; cursor: default }
.gate.opened, .gate.opened:enabled:hover { opacity: 1; background-color: #9bdcff }
.gate.right, .gate.right:enabled:hover { background-color: var(--right) }
.gate.wrong, .gate.wrong:enabled:hover { background-color: var(--wrong) }

.panel { display: grid; gap: 1.4rem; min-width: 0 }
.panel h1 { font-size: clamp(2.3rem, 7vmin, 3.6rem); line-height: 1; color: #fff3d1 }
.panel h1 em { color: var(--gold); font-weight: 400 }
.panel .lead { margin-top: 0.9rem; font-size: 1.2rem; line-height: 1.4; color: #e4e0c8 }

.hint {
  min-height: 3em;
  padding-left: 0.9rem;
  border-left: 3px solid var(--water);
  color: #bfe3f7;
  align-content: center;
}

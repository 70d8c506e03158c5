@import "stet/look";

@palette { color: #f2c14e; gray: warm }

:root {
  --font-heading: "Iowan Old Style", "Palatino Linotype", Palatino, Georgia, serif;
  --font-size: 1rem;
  --radius: 0.7rem;
  --dusk: #141c15;
  --gold: #f2c14e;
  --water: #4db5ec;
  --right: #9fdc6a;
  --wrong: #ff9478;
  --gutter: clamp(0.6rem, 2.4vmin, 1.6rem);
}

/* The field is as large as the window lets it be, with the panel beside it or below it. */
main {
  --stage-width: min(100dvh - 2 * var(--gutter), 100vw - 25rem, 62rem);
  display: grid;
  grid-template-columns: var(--stage-width) minmax(0, 25rem);
  gap: calc(2 * var(--gutter));
  justify-content: center;
  align-items: center;
  min-height: 100dvh;
  padding: var(--gutter);
  background: radial-gradient(120% 90vh at 25% 0%, #2c3b24, var(--dusk) 75%) var(--dusk);
}

.stage {
  position: relative;
  container-type: inline-size;
}

.stage canvas {
  display: block;
  width: 100%;
  height: auto;
  border-radius: 1.1rem;
  box-shadow: 0 1rem 3rem #0008;
}

.gate {
  position: absolute;
  display: grid;
  place-items: center;
  width: 5.6cqw;
  height: 5.6cqw;
  min-height: 0;
  padding: 0;
  translate: -50% -50%;
  border: 0.35cqw solid #4a2c12;
  border-radius: 28%;
  background: #fff6dc;
  color: #4a2c12;
  box-shadow: 0 0.5cqw 0 #4a2c12, 0 0.8cqw 1.6cqw #0005;
  cursor: pointer;
  touch-action: manipulation;
  transition: scale 120ms, opacity 120ms, background-color 120ms;
}

/* On a phone a gate is small, so it takes taps from a wider area. */
.gate::before { content: ""; position: absolute; inset: -4cqw }
.gate svg { width: 3.6cqw; height: 3.6cqw; stroke-width: 3 }
.gate:enabled:hover { scale: 1.1; background-color: #ffdf80 }
.gate:disabled:not(.opened) { opacity: 0.5; scale: 0.8; cursor: default }
.gate.opened, .gate.opened:enabled:hover { opacity: 1; background-color: #9bdcff }
.gate.right, .gate.right:enabled:hover { background-color: var(--right) }
.gate.wrong, .gate.wrong:enabled:hover { background-color: var(--wrong) }

.go-on { position: absolute; inset: 0; cursor: pointer }

main :where(p, h2, ol) { margin-block: 0 }
.panel { display: grid; gap: 1.4rem; min-width: 0 }
.panel h1 { font-size: clamp(2.3rem, 7vmin, 3.6rem); line-height: 1; color: #fff3d1 }
.panel h1 em { color: var(--gold); font-weight: 400 }
.panel .lead { margin-top: 0.9rem; font-size: 1.2rem; line-height: 1.4; color: #e4e0c8 }

.hint {
  min-height: 3em;
  padding-left: 0.9rem;
  border-left: 3px solid var(--water);
  color: #bfe3f7;
  align-content: center;
}

.steps { display: grid; gap: 0.55rem; padding-left: 1.3rem; color: #d3d1bc }
.steps li { margin: 0 }
.steps strong, .steps ::marker { color: var(--gold) }
.actions { display: flex; flex-wrap: wrap; gap: 0.7rem }
.actions > * { flex: auto }
.actions > :is(.large, .footnote) { flex-basis: 100% }
.footnote { text-align: center; font-size: 0.9rem }

.toolbar { display: flex; margin-inline: -0.6rem }
.toolbar button { color: #c4c7b0 }

button.large { min-height: 3.2rem; font-size: 1.1rem; font-weight: 600; gap: 0.8rem }
button.primary:enabled { background: var(--gold); color: #2c1d05 }
button.primary:enabled:hover { background: #ffd56e }
button.primary:disabled { background: #ffffff14; color: #fff }
button kbd { border-color: currentColor; background: none; color: inherit; opacity: 0.65 }

.progress { display: grid; gap: 1.4rem }
.progress h1 { font-size: clamp(1.5rem, 5vmin, 2.6rem); white-space: nowrap }

/* An ear of corn, whose tip is on the right and whose husk is peeled back on the left. */
.cob {
  position: relative;
  display: grid;
  grid: repeat(4, 1fr) / auto-flow 1fr;
  gap: 0.12em;
  width: 16em;
  height: 4.6em;
  margin: 0.6em 0 0.6em 2.2em;
}

.cob span { z-index: 1; border-radius: 0.4em; background: #333c30; transition: background-color 200ms }
.cob span:nth-child(29) { border-top-right-radius: 100% }
.cob span:nth-child(32) { border-bottom-right-radius: 100% }
.cob span:is(:nth-child(30), :nth-child(31)) { margin-right: -0.6em; border-radius: 0.4em 0.7em 0.7em 0.4em }
.cob span.right { background: var(--gold); box-shadow: inset 0 -0.2em 0 #c88f1c, inset 0 0.15em 0 #ffe9a3 }
.cob span.wrong { background: #7d3128; box-shadow: inset 0 -0.2em 0 #521d18 }

.cob::before, .cob::after {
  content: "";
  position: absolute;
  left: -2.4em;
  width: 5.4em;
  height: 2.9em;
}

.cob::before { bottom: 50%; border-radius: 100% 0 100% 0; background: #6fa33c; transform: skewX(14deg) }
.cob::after { top: 50%; border-radius: 0 100% 0 100%; background: #4d8231; transform: skewX(-14deg) }

.tally { display: flex; gap: 2rem; margin: 0 }
.tally dt { font-size: 0.8rem; letter-spacing: 0.06em; text-transform: uppercase; color: #aeb39b }
.tally dd { margin: 0; font-size: 1.6rem; font-variant-numeric: tabular-nums }

.prompt { min-height: 7.2rem; padding-top: 1.4rem; border-top: 1px solid #ffffff22 }
.panel h2 { font-family: var(--font-heading) }
.prompt h2 { margin-bottom: 0.3rem; font-size: 1.6rem }
.prompt p { color: #d3d1bc }
.prompt .right { color: var(--right) }
.prompt .wrong { color: var(--wrong) }

/* The report is long, so it scrolls while the field stays in view. */
main.report {
  --stage-width: max(20rem, min(100dvh - 13rem, 46vw, 52rem));
  grid-template-columns: var(--stage-width) minmax(0, 38rem);
  align-items: start;
}

main.report .field { position: sticky; top: var(--gutter) }
main.report .panel { gap: 0.6rem; padding-bottom: 2rem }

.findings, .findings section { display: grid; gap: 1.4rem; min-width: 0; outline: none }
.findings section { gap: 0.8rem; padding-top: 1.4rem; border-top: 1px solid #ffffff22 }
.findings h1 { font-size: clamp(1.9rem, 5.6vmin, 3rem); line-height: 1.05 }
.findings h1 em { display: block }
.findings h2 { font-size: 1.45rem }
.findings .lead { font-size: 1.05rem }
.findings .muted { font-size: 0.9rem }

.costs { display: grid; gap: 0.5rem; margin: 0; padding: 0; list-style: none }

.cost {
  display: grid;
  grid-template: "sketch label track" "sketch figure range" / 2.9rem 6.4rem 1fr;
  gap: 0 0.9rem;
  align-items: center;
  margin: 0;
  padding: 0.6rem 1rem 0.6rem 0.7rem;
  border-radius: var(--radius);
  background: #ffffff0b;
}

.cost svg {
  grid-area: sketch;
  width: 2.9rem;
  height: 2.9rem;
  padding: 0.3rem;
  border-radius: 0.55rem;
  background: #2f5f28;
  fill: none;
  stroke: #ebcf94;
  stroke-width: 6;
  stroke-linecap: round;
  stroke-linejoin: round;
}

.cost .label { grid-area: label; font-size: 0.9rem; color: #c4c7b0 }
.cost strong { grid-area: figure; font-size: 1.35rem; line-height: 1.2; white-space: nowrap }
.cost small { grid-area: range; color: #aeb39b }
.cost .track { grid-area: track; position: relative; height: 0.6rem; margin-top: 0.5rem; border-radius: 1rem; background: #0006 }
.cost .band { position: absolute; height: 100%; border-radius: 1rem; background: #f2c14e77 }

.cost .dot {
  position: absolute;
  top: 50%;
  width: 1rem;
  height: 1rem;
  translate: -50% -50%;
  border-radius: 50%;
  background: var(--gold);
  box-shadow: 0 0 0 2px var(--dusk);
}

.replays { display: grid; gap: 0.6rem; margin-top: 0.9rem }
.looks { display: grid; grid-auto-flow: column; grid-auto-columns: minmax(0, 1fr); height: 3.6rem }

.looks button {
  display: flex;
  align-items: end;
  min-width: 0;
  padding: 0 12%;
  border-radius: 0.25rem;
  cursor: pointer;
}

.looks button:hover { background: #ffffff14 }
.looks button[aria-pressed="true"] { background: #4db5ec44; box-shadow: 0 0.25rem 0 var(--water) }
.looks span { flex: 1; border-radius: 0.25rem 0.25rem 0 0; background: var(--gold) }
.looks .wrong span { background: repeating-linear-gradient(135deg, #e0654c 0 3px, #7d3128 3px 6px) }

.caption { display: flex; gap: 0.5rem; align-items: center; min-height: 3em; color: #bfe3f7 }
.caption p { flex: 1 }

.kinds { --background: transparent; --row-background: transparent }
.kinds :is(th, td) { padding-block: 0.35rem }

.findings footer { display: flex; flex-wrap: wrap; justify-content: space-between; align-items: center }
.findings [role="tabpanel"] { padding: 0 }

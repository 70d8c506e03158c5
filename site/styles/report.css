/* The report, and the replays below its field. */

main.report .panel { gap: 0.6rem; padding-bottom: 2rem }

.findings, .findings section { display: grid; gap: 1.4rem; min-width: 0; outline: none }
.findings section { gap: 0.8rem; padding-top: 1.4rem; border-top: 1px solid #ffffff22 }
.findings h1 { font-size: clamp(1.9rem, 5.6vmin, 3rem); line-height: 1.05 }
.findings h1 em { display: block }
.findings h2 { font-size: 1.45rem }
.findings .lead { font-size: 1.05rem }
.findings .muted { font-size: 0.9rem }
.evidence { margin-top: 0.8rem }

.costs { display: grid; gap: 0.5rem; margin: 0; padding: 0; list-style: none }

.cost {
  display: grid;
  grid-template: "sketch label track" "sketch figure range" / 2.9rem 6.4rem 1fr;
  gap: 0 0.9rem;
  align-items: center;
  margin: 0;
  padding: 0.6rem 1rem 0.6rem 0.7rem;
  border-radius: var(--radius);
  background: #ffffff0b;
}

.cost svg {
  grid-area: sketch;
  width: 2.9rem;
  height: 2.9rem;
  padding: 0.3rem;
  border-radius: 0.55rem;
  background: #2f5f28;
  fill: none;
  stroke: #ebcf94;
  stroke-width: 6;
  stroke-linecap: round;
  stroke-linejoin: round;
}

.cost .label { grid-area: label; font-size: 0.9rem; color: #c4c7b0 }
.cost strong { grid-area: figure; font-size: 1.35rem; line-height: 1.2; white-space: nowrap }
.cost small { grid-area: range; color: #aeb39b }
.cost .track { grid-area: track; position: relative; height: 0.6rem; margin-top: 0.5rem; border-radius: 1rem; background: #0006 }
.cost .band { position: absolute; height: 100%; border-radius: 1rem; background: #f2c14e77 }

.cost .dot {
  position: absolute;
  top: 50%;
  width: 1rem;
  height: 1rem;
  translate: -50% -50%;
  border-radius: 50%;
  background: var(--gold);
  box-shadow: 0 0 0 2px var(--dusk);
}

.stage.missing {
  display: grid;
  place-content: center;
  gap: 0.6rem;
  aspect-ratio: 1;
  padding: 2rem;
  background: #ffffff0b;
  text-align: center;
}

.replays { display: grid; gap: 0.6rem; margin-top: 0.9rem }
.looks { display: grid; grid-auto-flow: column; grid-auto-columns: minmax(0, 1fr); height: 3.6rem }

.looks button {
  display: flex;
  align-items: end;
  min-width: 0;
  padding: 0 12%;
  border-radius: 0.25rem;
  cursor: pointer;
}

.looks button:hover { background: #ffffff14 }
.looks button[aria-pressed="true"] { background: #4db5ec44; box-shadow: 0 0.25rem 0 var(--water) }
.looks span { flex: 1; border-radius: 0.25rem 0.25rem 0 0; background: var(--gold) }
.looks .wrong span { background: repeating-linear-gradient(135deg, #e0654c 0 3px, #7d3128 3px 6px) }

.caption { display: flex; gap: 0.5rem; align-items: center; min-height: 3em; color: #bfe3f7 }
.caption p { flex: 1 }
.crosses { color: var(--wrong) }

/* The speeds stand above their bars, and the games' numbers below the line. */
.speeds { display: grid; gap: 0.4rem; margin: 0 }
.chart { display: flex; height: 4.5rem; margin-block: 1.3rem; border-bottom: 1px solid #ffffff44 }
.chart .slot { position: relative; display: flex; flex: 1; align-items: end; justify-content: center }
.chart .bar { position: relative; width: min(60%, 2.4rem); border-radius: 0.25rem 0.25rem 0 0; background: var(--gold) }
.chart small { position: absolute; left: 50%; translate: -50%; font-size: 0.75rem; color: #aeb39b }
.chart .bar small { bottom: 100%; color: #fff3d1 }
.chart .game { top: 100% }

.kinds, .history { --background: transparent; --row-background: transparent }

/* The table would rather scroll sideways than have narrow columns, but these numbers are short. */
:is(.kinds, .history) table { min-width: 0 !important; width: 100% }
:is(.kinds, .history) :is(th, td) { padding: 0.35rem 0.3rem }

.findings footer { display: flex; flex-wrap: wrap; justify-content: space-between; align-items: center }
.findings [role="tabpanel"] { padding: 0 }

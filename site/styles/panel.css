/* The panel on the first screen and during a game. */

main :where(p, h2, ol) { margin-block: 0 }
.panel { display: grid; gap: 1.4rem; min-width: 0 }
.panel h1 { font-size: clamp(2.3rem, 7vmin, 3.6rem); line-height: 1; color: #fff3d1 }
.panel h1 em { color: var(--gold); font-weight: 400 }
.panel .lead { margin-top: 0.9rem; font-size: 1.2rem; line-height: 1.4; color: #e4e0c8 }

.hint {
  min-height: 3em;
  padding-left: 0.9rem;
  border-left: 3px solid var(--water);
  color: #bfe3f7;
  align-content: center;
}

.notice {
  display: flex;
  gap: 0.9rem;
  align-items: center;
  padding: 0.6rem 0.6rem 0.6rem 0.9rem;
  border-radius: var(--radius);
  background: #ff94781f;
  color: #ffd3c7;
}

.notice p { flex: 1 }
.notice button { border: 1px solid currentColor; color: inherit }

.steps { display: grid; gap: 0.55rem; padding-left: 1.3rem; color: #d3d1bc }
.steps li { margin: 0 }
.steps strong, .steps ::marker { color: var(--gold) }
.actions { display: flex; flex-wrap: wrap; gap: 0.7rem }
.actions > * { flex: auto }
.actions > :is(.large, .footnote) { flex-basis: 100% }
.footnote { text-align: center; font-size: 0.9rem }

.toolbar { display: flex; align-items: center; margin-inline: -0.6rem }
.toolbar > button { flex: none; color: #c4c7b0 }
.toolbar > button:not(:hover) { background: none }
.toolbar .end { margin-left: auto }

button.large { min-height: 3.2rem; font-size: 1.1rem; font-weight: 600; gap: 0.8rem }
button.primary:enabled { background: var(--gold); color: #2c1d05 }
button.primary:enabled:hover { background: #ffd56e }
button.primary:disabled { background: #ffffff14; color: #fff }
button kbd { border-color: currentColor; background: none; color: inherit; opacity: 0.65 }

.progress { display: grid; gap: 1.4rem }
.progress h1 { font-size: clamp(1.5rem, 5vmin, 2.6rem); white-space: nowrap }

/* An ear of corn, whose tip is on the right and whose husk is peeled back on the left. */
.cob {
  position: relative;
  display: grid;
  grid: repeat(4, 1fr) / auto-flow 1fr;
  gap: 0.12em;
  width: 16em;
  height: 4.6em;
  margin: 0.6em 0 0.6em 2.2em;
}

.cob span { z-index: 1; border-radius: 0.4em; background: #333c30; transition: background-color 200ms }
.cob span:nth-child(29) { border-top-right-radius: 100% }
.cob span:nth-child(32) { border-bottom-right-radius: 100% }
.cob span:is(:nth-child(30), :nth-child(31)) { margin-right: -0.6em; border-radius: 0.4em 0.7em 0.7em 0.4em }
.cob span.right { background: var(--gold); box-shadow: inset 0 -0.2em 0 #c88f1c, inset 0 0.15em 0 #ffe9a3 }
.cob span.wrong { background: #7d3128; box-shadow: inset 0 -0.2em 0 #521d18 }

.cob::before, .cob::after {
  content: "";
  position: absolute;
  left: -2.4em;
  width: 5.4em;
  height: 2.9em;
}

.cob::before { bottom: 50%; border-radius: 100% 0 100% 0; background: #6fa33c; transform: skewX(14deg) }
.cob::after { top: 50%; border-radius: 0 100% 0 100%; background: #4d8231; transform: skewX(-14deg) }

.tally { display: flex; gap: 2rem; margin: 0 }
.tally dt { font-size: 0.8rem; letter-spacing: 0.06em; text-transform: uppercase; color: #aeb39b }
.tally dd { margin: 0; font-size: 1.6rem; font-variant-numeric: tabular-nums }

.prompt { min-height: 7.2rem; padding-top: 1.4rem; border-top: 1px solid #ffffff22 }
.panel h2 { font-family: var(--font-heading) }
.prompt h2 { margin-bottom: 0.3rem; font-size: 1.6rem }
.prompt p { color: #d3d1bc }
.prompt .right { color: var(--right) }
.prompt .wrong { color: var(--wrong) }

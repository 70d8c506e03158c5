/* During a game, the field has to be in view without scrolling, and so should the panel if it fits. */
@media (max-aspect-ratio: 1), (max-height: 40rem) {
  .panel { gap: 0.6rem }
  .panel .lead { margin-top: 0.5rem; font-size: 1rem }
  .progress { display: flex; flex-wrap: wrap; justify-content: space-between; align-items: center; gap: 0.3rem }
  .progress .cob { font-size: 0.45rem; margin-right: 0.8em }
  .progress .tally { flex-basis: 100%; flex-wrap: wrap; gap: 0 1.1rem }
  .progress .tally div { display: flex; gap: 0.4rem; align-items: baseline }
  .progress .tally dt { font-size: 0.72rem }
  .progress .tally dd { font-size: 1.05rem }
  .prompt { min-height: 3.4rem; padding-top: 0; border-top: 0 }
  .prompt h2 { margin-bottom: 0; font-size: 1.3rem }
  .prompt p { font-size: 0.88rem }
}

/* A window that's wide but low keeps the field beside the panel. */
@media (min-aspect-ratio: 1) and (max-height: 40rem) {
  main { --stage-width: min(100dvh - 2 * var(--gutter), 52vw) }
  .field { position: sticky; top: var(--gutter); align-self: start }
}

/* The panel may then be narrow. */
.playing .panel { container: panel / inline-size }

@container panel (max-width: 16.5rem) {
  .toolbar { flex-wrap: wrap }
  .toolbar .who { order: 1; flex-basis: 100%; padding-inline: 0.6rem }
  button kbd { display: none }
}

/* If the field and its replays don't fit in the window together, they scroll with the report. */
@media (max-height: 37rem) {
  main.report .field { position: static }
}

/* An upright window has one column, with the field between the heading and the rest. */
@media (max-aspect-ratio: 1) {
  main, main.report {
    grid-template-columns: min(100%, max(20rem, 100dvh - 17rem));
    align-content: center;
    gap: 0.6rem;
  }

  main.playing { --toast-width: 100vw }
  .panel { display: contents }
  .toolbar { order: -2; margin-inline: 0 }
  .panel > :is(hgroup, .notice, .progress) { order: -1 }
  .welcome h1 { font-size: clamp(1.6rem, 8.4vw, 3rem) }
  .welcome h1 br { display: none }
  .steps { order: 1; margin-top: 0.6rem }

  main.report .field { position: static; order: 1; margin-top: 0.8rem }
  .evidence { order: 2 }
  .findings .tally { gap: 1.3rem }
  .findings .tally dd { font-size: 1.35rem }
}

/* If a game's window is too low for the whole column, and too narrow for two, the field comes first. */
@media (max-height: 35rem) and (max-aspect-ratio: 1), (max-width: 30rem) and (min-aspect-ratio: 1) {
  main.playing {
    /* This leaves room below for the prompt, or for a toast. */
    --stage-width: max(200px, 100dvh - 6rem);
    --toast-width: 100vw;
    grid-template-columns: min(100%, 20rem);
    gap: 0.6rem;
  }

  .playing .field { position: static; order: -2; justify-self: center; width: min(100%, var(--stage-width)) }
  .playing .panel { display: contents }
  .playing .toolbar { order: 1; margin-inline: 0 }
  .playing .panel > .progress { order: 0 }
  .playing :is(.prompt, #next-maze) { order: -1 }
}

@media (hover: none) {
  button kbd { display: none }
}

@media (max-width: 30rem) {
  .kinds :is(th, td) { font-size: 0.82rem }
}

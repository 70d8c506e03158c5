/*
  Where the field and the panel go. A square window counts as upright.

  Window                        First screen and report   Game
  wide, over 30rem across       1. side by side           1. side by side
  wide, up to 30rem across      1. side by side           3. field first
  upright, over 35rem high      2. column                 2. column
  upright, up to 35rem high     2. column                 3. field first

  During a game, the field has to be in view without scrolling, and so should the panel if it fits.
  At 30rem across, a game's panel is down to about 12rem, so a narrower window has one column. 35rem
  is about the height of a game's column on a narrow phone: 19rem of field, and 16rem for the rest.
*/

main {
  /* In one column, a game's toolbar, progress, prompt and button take up to this, with their gaps. */
  --rest-of-column: 17rem;

  /* One column is as wide as leaves room for that, but isn't made narrower than a small phone. */
  --one-column: min(100%, max(20rem, 100dvh - var(--rest-of-column)));
  --two-columns: var(--stage-width) minmax(0, var(--panel-width));
  --panel-width: 25rem;
  --full-height: calc(100dvh - 2 * var(--gutter));

  display: grid;
  justify-content: center;
  align-items: center;
  min-height: 100dvh;
  padding: var(--gutter);
}

/* The report is long, so it starts from the top. */
main.report { --panel-width: 38rem; align-items: start }

/* 1. Side by side. The field is as large as the window lets it be. */
@media (aspect-ratio > 1) {
  main:not(.playing) { grid-template-columns: var(--two-columns); gap: calc(2 * var(--gutter)) }

  @media (width > 30rem) {
    main.playing { grid-template-columns: var(--two-columns); gap: calc(2 * var(--gutter)) }

    /* A toast keeps off a game's field. In the other layouts, it's below that anyway. */
    .playing .toasts { max-width: calc(100vw - var(--stage-width) - 4 * var(--gutter)) }
  }

  @media (height > 40rem) {
    main:not(.report) { --stage-width: min(var(--full-height), 100vw - var(--panel-width), 62rem) }
  }

  /* A low window is shared about evenly. */
  @media (height <= 40rem) {
    main:not(.report) { --stage-width: min(var(--full-height), 52vw) }
  }

  /* The report's field leaves 15rem for the replays. */
  main.report { --stage-width: max(20rem, min(100dvh - 15rem, 46vw, 52rem)) }
}

/* 2. Column. The field goes among the panel's parts, and each `order` is a place from the top. */
@media (aspect-ratio <= 1) {
  main { grid-template-columns: var(--one-column); align-content: center; gap: 0.6rem }
  .panel { display: contents }
  .toolbar { margin-inline: 0 }

  .welcome .toolbar { order: 1 }
  .welcome :is(hgroup, .notice) { order: 2 }
  .welcome .field { order: 3 }
  .welcome :is(.hint, .actions) { order: 4 }
  .welcome .steps { order: 5; margin-top: 0.6rem }

  .report .toolbar { order: 1 }
  .report .panel > article { order: 2 }
  .report .field { order: 3; margin-top: 0.8rem }
  .report .evidence { order: 4 }

  @media (height > 35rem) {
    .playing .toolbar { order: 1 }
    .playing .progress { order: 2 }
    .playing .field { order: 3 }
    .playing :is(.prompt, #next-maze) { order: 4 }
  }
}

/* 3. Field first. It's the same column in another order, and you scroll to the rest of a game. */
@media (aspect-ratio > 1) and (width <= 30rem), (aspect-ratio <= 1) and (height <= 35rem) {
  main.playing { grid-template-columns: var(--one-column); align-content: center; gap: 0.6rem }
  .playing .panel { display: contents }
  .playing .toolbar { margin-inline: 0 }

  /* The field leaves 6rem below it for the prompt, or for a toast. */
  .playing .field { order: 1; justify-self: center; width: min(100%, max(200px, 100dvh - 6rem)) }
  .playing :is(.prompt, #next-maze) { order: 2 }
  .playing .progress { order: 3 }
  .playing .toolbar { order: 4 }
}

/*
  A field that's beside a panel that scrolls stays in view. The report's does only if it fits with
  its replays. The first screen's does in a square window too, which README.md lists as a limit.
*/
@media (aspect-ratio >= 1) and (height <= 40rem) {
  .welcome .field { position: sticky; top: var(--gutter); align-self: start }
}

@media (aspect-ratio > 1) and (height <= 40rem) and (width > 30rem) {
  .playing .field { position: sticky; top: var(--gutter); align-self: start }
}

@media (aspect-ratio > 1) and (height > 37rem) {
  .report .field { position: sticky; top: var(--gutter) }
}

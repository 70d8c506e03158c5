/* Smaller type and tighter spacing, where room is short. Where things go is in layout.css. */

/* The panel is short of height in one column, and beside the field in a low window. */
@media (aspect-ratio <= 1), (height <= 40rem) {
  .panel { gap: 0.6rem }
  .panel .lead { margin-top: 0.5rem; font-size: 1rem }
  .progress { display: flex; flex-wrap: wrap; justify-content: space-between; align-items: center; gap: 0.3rem }
  .progress .cob { font-size: 0.45rem; margin-right: 0.8em }
  .progress .tally { flex-basis: 100%; flex-wrap: wrap; gap: 0 1.1rem }
  .progress .tally div { display: flex; gap: 0.4rem; align-items: baseline }
  .progress .tally dt { font-size: 0.72rem }
  .progress .tally dd { font-size: 1.05rem }
  .prompt { min-height: 3.4rem; padding-top: 0; border-top: 0 }
  .prompt h2 { margin-bottom: 0; font-size: 1.3rem }
  .prompt p { font-size: 0.88rem }
}

/* In one column, it's short of width too. */
@media (aspect-ratio <= 1) {
  .welcome h1 { font-size: clamp(1.6rem, 8.4vw, 3rem) }
  .welcome h1 br { display: none }
  .findings .tally { gap: 1.3rem }
  .findings .tally dd { font-size: 1.35rem }
}

/* Beside the field, a game's panel may be so narrow that the name needs a line of its own. */
.playing .panel { container: panel / inline-size }

@container panel (width <= 16.5rem) {
  .toolbar { flex-wrap: wrap }
  .toolbar .who { order: 1; flex-basis: 100%; padding-inline: 0.6rem }
  button kbd { display: none }
}

/* A device that can't hover seldom has a keyboard. */
@media (hover: none) {
  button kbd { display: none }
}

/* The table of kinds has five columns to fit on a phone. */
@media (width <= 30rem) {
  .kinds :is(th, td) { font-size: 0.82rem }
}

/* The field is as large as the window lets it be, with the panel beside it or below it. */
main {
  --stage-width: min(100dvh - 2 * var(--gutter), 100vw - 25rem, 62rem);
  display: grid;
  grid-template-columns: var(--stage-width) minmax(0, 25rem);
  gap: calc(2 * var(--gutter));
  justify-content: center;
  align-items: center;
  min-height: 100dvh;
  padding: var(--gutter);
  background: radial-gradient(120% 90vh at 25% 0%, #2c3b24, var(--dusk) 75%) var(--dusk);
}

/* The one toast has its own Dismiss button, so it needs no cross. */
.toast button[aria-label] { display: none }

/* During a game, a toast keeps off the field. It's beside that or below it, as the panel is. */
main.playing { --toast-width: calc(100vw - var(--stage-width) - 4 * var(--gutter)) }
.playing .toasts { --toasts-inset: auto var(--gutter) var(--gutter) auto; max-width: var(--toast-width) }
.playing .toast { font-size: 0.8rem }

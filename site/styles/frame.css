/* What's behind the field and the panel, and the toast that's in front of them. */
main { background: radial-gradient(120% 90vh at 25% 0%, #2c3b24, var(--dusk) 75%) var(--dusk) }

/* The one toast has its own Dismiss button, so it needs no cross. */
.toast button[aria-label] { display: none }

/* During a game it's small and tucked in the corner, so that it keeps off the field. */
.playing .toasts { --toasts-inset: auto var(--gutter) var(--gutter) auto }
.playing .toast { font-size: 0.8rem }

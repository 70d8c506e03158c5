/* The canvas, and the gates that sit on it. */

.stage {
  position: relative;
  container-type: inline-size;
  overflow: clip;
  border-radius: 1.1rem;
  box-shadow: 0 0.2rem 0.7rem #0007;
}

.stage canvas { display: block; width: 100%; height: auto }

.gate {
  position: absolute;
  display: grid;
  place-items: center;
  width: clamp(5.6cqw, 2rem, 7.4cqw);
  height: clamp(5.6cqw, 2rem, 7.4cqw);
  min-height: 0;
  padding: 0;
  translate: -50% -50%;
  border: 0.35cqw solid #4a2c12;
  border-radius: 28%;
  background: #fff6dc;
  color: #4a2c12;
  box-shadow: 0 0.5cqw 0 #4a2c12, 0 0.8cqw 1.6cqw #0005;
  cursor: pointer;
  touch-action: manipulation;
  transition: scale 120ms, opacity 120ms, background-color 120ms;
}

/* On a phone a gate is small, so it takes taps from a wider area. */
.gate::before { content: ""; position: absolute; inset: -4cqw }
.gate svg { width: clamp(3.6cqw, 1.2rem, 5cqw); height: clamp(3.6cqw, 1.2rem, 5cqw); stroke-width: 3 }
.gate:enabled:hover { scale: 1.1; background-color: #ffdf80 }
.gate:disabled:not(.opened) { opacity: 0.5; scale: 0.8; cursor: default }
.gate.opened, .gate.opened:enabled:hover { opacity: 1; background-color: #9bdcff }
.gate.right, .gate.right:enabled:hover { background-color: var(--right) }
.gate.wrong, .gate.wrong:enabled:hover { background-color: var(--wrong) }

.go-on { position: absolute; inset: 0; cursor: pointer }

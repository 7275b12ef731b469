.close-up {
  --square: 38px;
  --label: 22px;
  position: relative;
  height: calc(5 * var(--square) + var(--label) + 8px);
}

.band, .strip, .tooth { position: absolute }

.band {
  inset: calc(1.5 * var(--square) + var(--label)) 0 auto;
  height: calc(2 * var(--square));
  padding-left: 4px;
  line-height: calc(2 * var(--square));
  border-block: 1px dashed #8a775599;
  background: #8a6a3a14;
}

.strip {
  left: calc(50% - 1.5 * var(--square) - 6px);
  display: grid;
  grid-template: var(--label) repeat(3, var(--square)) / repeat(3, var(--square));
  padding: 0 6px 6px;
  border-radius: 4px;
  background: #e5d4b0;
  box-shadow: 0 0 0 1px #8a7755aa, 0 2px 5px #4a2a1433;
  translate: 0 calc(var(--row) * var(--square));
}

.strip b { grid-column: 1 / -1; text-align: center }

button {
  min-width: 0;
  min-height: 0;
  padding: 0;
  border-radius: 0;
  box-shadow: inset 0 0 0 0.5px #8a7755;
  opacity: 1;
}

button:enabled { cursor: url(/pencil.svg) 2 22, pointer }
button:enabled:hover { background: #fff6 }
button.knocked { z-index: 1; box-shadow: 0 0 0 3px #e5481a }
svg { display: block; width: 100%; height: 100% }

.tooth {
  top: calc(2 * var(--square) + var(--label));
  left: calc(50% - 1.5 * var(--square));
  width: var(--square);
  translate: calc(var(--column) * var(--square)) 0;
  pointer-events: none;
}

.strip, .tooth { transition: translate var(--slide-time) ease-out }

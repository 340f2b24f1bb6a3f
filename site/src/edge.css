.edge {
  position: absolute;
  inset-block: -5px;
  width: 11px;
  border-radius: 6px;
  background: linear-gradient(90deg, #a8741f, #f8dc8f 40%, #c58f2f);
  box-shadow: 2px 2px 5px #4b351355;
}

/* The handle reaches well past the brass trim, so that a finger can find it. */
.handle { position: absolute; inset: 0 -20px 0 0; cursor: ew-resize; outline: none; }
.handle::before { content: ""; position: absolute; top: calc(35% - 26px); left: -16px; width: 44px; height: 52px; }

.knob, .clock {
  position: absolute;
  top: 35%;
  left: 50%;
  translate: -50% -50%;
  display: grid;
  place-items: center;
  width: 36px;
  height: 36px;
  border: 2px solid #8d5f14;
  border-radius: 50%;
  background: radial-gradient(circle at 35% 30%, #fff0bd, #dfa93e);
  box-shadow: 0 2px 6px #0006;
  font-size: 1.2rem;
  pointer-events: none;
  transition: scale 0.15s;
}

.clock { top: 60%; width: 46px; height: 46px; border-color: #fff; background: var(--ink); color: #fff; font-size: 1.4rem; font-weight: 700; }
.clock.urgent { background: #c22f22; scale: 1.15; }

.beckoning { animation: beckon 2s ease-in-out infinite; }

@keyframes beckon {
  20% { translate: -75% -50%; box-shadow: 0 0 0 10px #f8dc8f80; }
  45% { translate: -50% -50%; }
}

.handle:is(:hover, .dragging) ~ .knob { scale: 1.15; }
.handle:focus-visible ~ .knob { outline: 3px solid var(--ink); outline-offset: 2px; }

.fold-buttons { display: flex; align-items: center; gap: 0.3rem; }
.row-length { min-width: 8.6em; text-align: center; font-weight: 600; font-variant-numeric: tabular-nums; white-space: nowrap; }

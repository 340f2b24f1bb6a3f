.wall { position: relative; flex: 1; min-height: 0; }

/* Combed mortar shows wherever the tiles have been pulled back. */
.wall::before {
  content: "";
  position: absolute;
  inset: -3px 0 -3px 20px;
  border-radius: 6px;
  background: repeating-radial-gradient(circle at 55% 115%, #e9dfca 0 7px, #dfd3ba 8px 10px, #f1e8d6 11px 12px);
  box-shadow: inset 0 0 14px #6b542a26;
}

svg { position: absolute; inset: 0; width: 100%; height: 100%; overflow: visible; user-select: none; }

/* The marks have a layer of their own, so that moving one doesn't repaint the tiles. */
#wall { cursor: crosshair; touch-action: none; will-change: transform; outline: none; }

.grout { fill: var(--grout); }
.tiles { stroke-width: 2; stroke-linejoin: round; }
.moons { fill: var(--moon); }
.glints { fill: none; stroke: #fff; stroke-opacity: 0.3; stroke-width: 0.9; }

text { fill: var(--faded-ink); font-size: 10px; font-weight: 600; }
.year { text-anchor: middle; text-transform: uppercase; letter-spacing: 0.1em; }
.month { font-size: 9px; dominant-baseline: central; }
.tick { stroke: var(--grout); }

.rising rect { fill: var(--coral); stroke: #fff; stroke-width: 1.2; }
.rising path { fill: none; stroke-width: 2; stroke-linecap: round; }
.rising .shadow { stroke: var(--night); stroke-width: 4.5; }
.mint { stroke: var(--mint); }
.coral { stroke: var(--coral); }

.burst { scale: 0.85; transition: scale 0.35s cubic-bezier(0.3, 2, 0.5, 1); }
.burst.erupting { scale: 1.45; animation: swirl 9s linear infinite; }

@keyframes swirl { to { rotate: 1turn; } }

.cursor path { fill: none; stroke-linejoin: round; }
.cursor .outer { stroke: var(--night); stroke-width: 4; }
.cursor .inner { stroke: #fff; stroke-width: 1.8; }
.cursor rect { fill: var(--night); stroke: #fff8; }
.cursor text { fill: #fff; font-size: 11px; text-anchor: middle; dominant-baseline: central; }
#wall:focus-visible .cursor rect { stroke: var(--mint); stroke-width: 3; }

.plumb path { animation: drop 0.55s cubic-bezier(0.3, 1.25, 0.6, 1); }
.glow { stroke: var(--mint); stroke-opacity: 0.35; stroke-width: 11; }
.cord { stroke: #eafff6; stroke-width: 2; }
.bob { fill: #e9b84f; stroke: #6d480c; stroke-linejoin: round; }

@keyframes drop { from { transform: scaleY(0); } }

@media (max-width: 560px) {
  text { font-size: 8.5px; }
}

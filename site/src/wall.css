.wall { position: relative; flex: 1; min-height: 0; }

/* Combed mortar shows wherever the tiles have been pulled back. */
.wall::before {
  content: "";
  position: absolute;
  inset: -3px 0 -3px 20px;
  border-radius: 6px;
  background: repeating-radial-gradient(circle at 55% 115%, #e9dfca 0 7px, #dfd3ba 8px 10px, #f1e8d6 11px 12px);
  box-shadow: inset 0 0 14px #6b542a26;
}

svg { position: absolute; inset: 0; width: 100%; height: 100%; overflow: visible; user-select: none; }

/* The marks have a layer of their own, so that moving one doesn't repaint the tiles. */
#wall { cursor: crosshair; touch-action: none; will-change: transform; outline: none; }

.grout { fill: var(--grout); }
.tiles { stroke-width: 2; stroke-linejoin: round; }
.moons { fill: var(--moon); }
.glints { fill: none; stroke: #fff; stroke-opacity: 0.3; stroke-width: 0.9; }

text { fill: var(--faded-ink); font-size: 10px; font-weight: 600; }
.year { text-anchor: middle; text-transform: uppercase; letter-spacing: 0.1em; }
.month { font-size: 9px; dominant-baseline: central; }
.tick { stroke: var(--grout); }

@media (max-width: 560px) {
  text { font-size: 8.5px; }
}

/* A finger on the wall can't scroll the page. So on a screen that's short enough for the wall to
   fill, there's room for a thumb beside it, on both sides if that can be spared. */
@media (max-width: 860px) and (max-height: 27rem) {
  .wall { margin-inline: clamp(0rem, 100vw - 28rem, 2.5rem) 2.5rem; }
}

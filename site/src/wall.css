.wall { position: relative; flex: 1; min-height: 0; }
svg { position: absolute; inset: 0; width: 100%; height: 100%; overflow: visible; user-select: none; }

.grout { fill: var(--grout); }
.tiles { stroke-width: 2; stroke-linejoin: round; }
.moons { fill: var(--moon); }
.glints { fill: none; stroke: #fff; stroke-opacity: 0.3; stroke-width: 0.9; }

text { fill: var(--faded-ink); font-size: 10px; font-weight: 600; }
.year { text-anchor: middle; text-transform: uppercase; letter-spacing: 0.1em; }
.month { font-size: 9px; dominant-baseline: central; }
.tick { stroke: var(--grout); }

.rising rect { fill: var(--coral); stroke: #fff; stroke-width: 1.2; }
.rising path { fill: none; stroke-width: 2; stroke-linecap: round; }
.rising .shadow { stroke: var(--night); stroke-width: 4.5; }
.mint { stroke: var(--mint); }
.coral { stroke: var(--coral); }

@media (max-width: 560px) {
  text { font-size: 8.5px; }
}

.rising rect { fill: var(--coral); stroke: #fff; stroke-width: 1.2; }
.rising path { fill: none; stroke-width: 2; stroke-linecap: round; }
.rising .shadow { stroke: var(--night); stroke-width: 4.5; }
.mint { stroke: var(--mint); }
.coral { stroke: var(--coral); }

.glimmer circle { fill: var(--night); fill-opacity: 0.7; stroke: #ffe680; stroke-width: 1.5; stroke-dasharray: 1 3; stroke-linecap: round; }
.glimmer rect { fill: #ffe680; stroke: #fff; stroke-width: 1.2; }
.glimmer text { fill: #fff; stroke: var(--night); stroke-width: 3; paint-order: stroke; font-size: 12px; font-weight: 700; text-anchor: middle; dominant-baseline: central; }

.jellyfish rect { fill: #8ad4ff; stroke: #fff; stroke-width: 1.2; }
.jellyfish path { fill: none; stroke-linecap: round; stroke-linejoin: round; }
.jellyfish .shadow { stroke: var(--night); stroke-width: 3; }
.jellyfish .arms { stroke: var(--jelly); stroke-width: 1.2; }
.jellyfish .bell { fill: var(--jelly); stroke: var(--night); }

.burst { scale: 0.85; transition: scale 0.35s cubic-bezier(0.3, 2, 0.5, 1); }
.burst.erupting { scale: 1.45; animation: swirl 9s linear infinite; }

@keyframes swirl { to { rotate: 1turn; } }

.cursor path { fill: none; stroke-linejoin: round; }
.cursor .outer { stroke: var(--night); stroke-width: 4; }
.cursor .inner { stroke: #fff; stroke-width: 1.8; }
.cursor rect { fill: var(--night); stroke: #fff8; }
.cursor text { fill: #fff; font-size: 11px; font-weight: 600; text-anchor: middle; dominant-baseline: central; }
#wall:focus-visible .cursor rect { stroke: var(--mint); stroke-width: 3; }

.plumb path { animation: drop 0.55s cubic-bezier(0.3, 1.25, 0.6, 1); }
.glow { stroke: var(--mint); stroke-opacity: 0.35; stroke-width: 11; }
.cord { stroke: #eafff6; stroke-width: 2; }
.bob { fill: #e9b84f; stroke: #6d480c; stroke-linejoin: round; }

@keyframes drop { from { transform: scaleY(0); } }

.berth { fill: var(--paint); stroke: #fff; }
.boat { fill: var(--paint); stroke: var(--night); stroke-width: 1.4; stroke-linejoin: round; animation: rock 1.3s ease-in-out infinite alternate; }
.boat.anchored { animation: none; }
.roundel { fill: var(--night); stroke: var(--paint); }
.anchor { fill: none; stroke: var(--paint); stroke-width: 2; stroke-linecap: round; }

@keyframes rock {
  from { rotate: -6deg; }
  to { rotate: 6deg; }
}

.outrigger { animation: paddle-in 1s ease-out, bob 1.9s ease-in-out infinite alternate; }
.hull { fill: var(--paint); stroke: var(--night); stroke-width: 2; stroke-linejoin: round; }
.shirt { fill: color-mix(in srgb, var(--paint) 80%, #501a30); }
.carving { fill: none; stroke: var(--night); stroke-opacity: 0.45; stroke-width: 2; }
.timber { fill: none; stroke: #96602f; stroke-width: 5; stroke-linecap: round; }
.anchor { fill: none; stroke: var(--moon); stroke-width: 1.4; stroke-linecap: round; }
.pail { fill: #c2cfe0; stroke: #43557a; stroke-width: 1.5; stroke-linejoin: round; }
.features { fill: none; stroke: #2b1a17; stroke-width: 2; stroke-linecap: round; }
.flower { fill: #ffd34d; stroke: #fff; stroke-width: 4.6; stroke-linecap: round; stroke-dasharray: 0 1; }
.catch { fill: none; stroke-width: 3; stroke-linecap: round; animation: heap 0.4s cubic-bezier(0.3, 1.8, 0.6, 1) backwards; }
.mint { stroke: var(--mint); }
.coral { stroke: var(--coral); }
.cheering { animation: cheer 0.3s ease-out 12 alternate; }

@keyframes paddle-in { from { translate: -320px 0; opacity: 0; } }
@keyframes heap { from { scale: 0; } }
@keyframes cheer { to { translate: 0 -6px; } }

@keyframes bob {
  from { rotate: -1.5deg; }
  to { rotate: 1.5deg; }
}

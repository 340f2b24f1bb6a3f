rect { fill: #3a4254; }
ellipse { fill: #4d566a; }
ellipse.low { fill: #2b3242; }

.rain { stroke: #c6d2e6; stroke-opacity: 0.45; stroke-width: 1.4; stroke-linecap: round; animation: pour 0.4s linear infinite; }

@keyframes pour { to { transform: translateY(120px); } }

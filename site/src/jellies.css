.jelly { animation: pulse 1.5s ease-in-out infinite alternate; }
circle { fill: #b48cff; fill-opacity: 0.16; }
.arms { fill: none; stroke: #8ad4ff; stroke-width: 0.9; stroke-linecap: round; }
.bell { fill: var(--jelly); fill-opacity: 0.85; }

@keyframes pulse { to { transform: translateY(-4px) scale(0.88, 1.08); } }

.swarm { animation: well-up 0.5s ease-out; }

path {
  fill: none;
  stroke-width: 4;
  stroke-linecap: round;
  stroke-dasharray: 48 110;
  animation: wriggle 3s linear infinite;
}

.mint { stroke: var(--mint); }
.coral { stroke: var(--coral); }

@keyframes well-up { from { transform: translateY(45px); opacity: 0.3; } }

@keyframes wriggle {
  from { stroke-dashoffset: 50; }
  to { stroke-dashoffset: -102; }
}

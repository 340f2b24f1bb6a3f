svg { position: absolute; inset: 0; width: 100%; height: 100%; will-change: transform; }

.stars path { stroke: #e8eeff; stroke-linecap: round; }
.unlit { fill: #1d295c; }
.lit { fill: var(--moon); }
.craters { fill: #ebdcb2; }
.cloud path { fill: #3b4886; }
.cloud text { fill: #b5c2f2; font: 700 46px var(--font-heading); text-anchor: middle; }
.ripples { stroke: #6fb7d8; stroke-opacity: 0.16; stroke-width: 1.6; stroke-linecap: round; }

.moonglade path {
  stroke: var(--moon);
  stroke-width: 2.6;
  stroke-linecap: round;
  animation: shimmer 2.6s ease-in-out infinite alternate;
}

@keyframes shimmer {
  from { transform: translateX(-8px); }
  to { transform: translateX(8px); }
}

.caption {
  position: absolute;
  bottom: 0.8rem;
  left: var(--margin);
  display: grid;
  max-width: calc(50% - var(--margin) - 26svh);
  min-width: 13rem;
  margin: 0;
  padding: 0.3rem 0.7rem;
  border-radius: 0.5rem;
  background: #071230e0;
  color: #c9d8f5;
  font-size: 0.82rem;
}

.caption strong { color: #fff; font: 700 1.2rem var(--font-heading); }
.caption.risen span { color: var(--mint); }

@media (max-width: 860px) {
  .caption { bottom: 0; left: 0; width: 100%; max-width: none; padding: 0.1rem var(--margin); border-radius: 0; font-size: 0.7rem; line-height: 1.25; }
  .caption strong { font-size: 0.9rem; }
}
